// Signing a gate, and taking a signature back.
import calls { Seen }
import server/backend { Tx, User }
import ./access
import ./account
import ./history
import ./notices
import ./order { Party, Signature }
import ./state { State }
import ./workflow { Version }

// The page passes the version that the person saw, so nobody signs numbers that they haven't seen.
export mutation sign(user: User, edit db: State, edit tx: Tx, seen: Seen<Version>, party: Party) {
  var found = access.order_to_decide(db, user, seen, :sign(party))
  signature = Signature { signer_id: user.id, name: account.name_of(db, user.id), at: tx.now }
  found.order.set_signature(party, signature)
  history.save(edit db, tx, found, :signed(party, found.order.revision))
  if found.order.customer_signature is none { notices.add(edit tx, found, :ready_to_sign) }
}

export mutation take_back(
  user: User,
  edit db: State,
  edit tx: Tx,
  seen: Seen<Version>,
  party: Party,
) {
  var found = access.order_to_decide(db, user, seen, :take_back(party))
  found.order.set_signature(party, none)
  history.save(edit db, tx, found, :took_back)
}
