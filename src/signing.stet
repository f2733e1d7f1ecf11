// Signing a gate, and taking a signature back.
import calls { Seen }
import server/backend { Tx, User }
import ../share/gate { Gate }
import ./access
import ./account
import ./history
import ./late_requests { Stamp }
import ./limits
import ./notices
import ./order { Order, Party, Signature }
import ./state { State }

// The page passes the stamp that the person saw, so nobody signs numbers that they haven't seen.
export mutation sign(user: User, edit db: State, edit tx: Tx, seen: Seen<Stamp>, party: Party) {
  spec id = seen.value.id
  claim succeeds == may_sign(old db, user, seen.value, party)

  // The signature goes on the revision that was seen, and nothing else changes in any order.
  claim if succeeds {
    (old db).saved_order(id) is some(was)
      and db.saved_order(id) is some(now)
      and now.revision == seen.value.revision
      and now.signature(party)?.signer_id == user.id
      and differ_only_on_line(was, now, party)
      and db.orders.differs_only_at(old db.orders, id)
  }

  var found = access.order_as_seen(db, user, seen, :sign(party))
  limits.check_has_room_to_sign(db, user, found.id)
  signature = Signature { signer_id: user.id, name: account.name_of(db, user.id), at: tx.now }
  found.order.set_signature(party, signature)
  history.save(edit db, tx, found, :signed(party, found.order.revision))
  if found.order.customer_signature is none { notices.add(edit tx, found, :ready_to_sign) }
}

export mutation take_back(
  user: User,
  edit db: State,
  edit tx: Tx,
  seen: Seen<Stamp>,
  party: Party,
) {
  spec id = seen.value.id
  claim if succeeds {
    (old db).saved_order(id) is some(was)
      and db.saved_order(id) is some(now)
      and now.signature(party) is none
      and differ_only_on_line(was, now, party)
  }

  var found = access.order_as_seen(db, user, seen, :take_back(party))
  found.order.set_signature(party, none)
  found.order.undo_count += 1
  history.save(edit db, tx, found, :took_back)
}

spec fn may_sign(db: State, user: User, seen: Stamp, party: Party) -> Bool {
  saved = db.saved_order(seen.id) else return false
  is_customer = db.orders.row(seen.id)?.owner == user.id
  is_their_blank_line = match party {
    :customer => is_customer and saved.customer_signature is none
    :smith => not is_customer and user.role is 2 | 5 and saved.smith_signature is none
  }

  is_their_blank_line
    and saved.revision == seen.revision
    and saved.undo_count == seen.undo_count
    and saved.status is :open
    and saved.opening is some(opening)
    and saved.design is some(design)
    and Gate { opening, design }.flaw() is none
    and not limits.must_wait(db, user, seen.id, 100)
}

spec fn differ_only_on_line(was: Order, now: Order, party: Party) -> Bool {
  other = if party is :customer { Party.smith } else { Party.customer }
  now.details == was.details
    and now.status == was.status
    and now.opening == was.opening
    and now.design == was.design
    and now.revision == was.revision
    and now.signature(other) == was.signature(other)
}
