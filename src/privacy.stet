// Proves that another customer's order makes no difference to a call about an order. Nothing calls
// this code. Give each new export that takes an order's id a case here.
import calls { Edit, Seen }
import server/backend { Tx, User }
import server/private_rows { Private }
import ../share/design_entry { DesignEntry }
import ../share/gate { Opening }
import ./closing
import ./cutting { Sheet }
import ./gates
import ./history { Message, ShownEntry }
import ./intake
import ./late_requests { Counted, Stamp }
import ./order { Details, Order, Party }
import ./order_book { Form, ShownOrder }
import ./signing
import ./state { State }

pub type Query = order(Text) | form(Text, Form) | sheet(Text) | history(Text)

type Reply = order(ShownOrder) | sheet(Sheet) | history(List<ShownEntry>)
type Outcome<T, E> = replied(T) | refused(E)

fn outcome<T, E>(call: fn() -> T fails E) -> Outcome<T, E> {
  :replied(call() catch failure { return :refused(failure) })
}

fn reply_to(db: State, user: User, query: Query) -> Reply {
  match query {
    :order(id) => :order(order_book.get(user, db, id))
    :form(id, form) => :order(order_book.get_to_change(user, db, id, form))
    :sheet(id) => :sheet(cutting.sheet(user, db, id))
    :history(id) => :history(history.list(user, db, id))
  }
}

// Adding, changing or removing someone else's order changes no reply to a customer, and no refusal.
pub fn other_orders_change_no_reply(
  edit db: State,
  user: User,
  query: Query,
  other_id: Text,
  other: Private<Order>?,
) -> ProofOnly<Bool> fails nothing {
  claim result

  if user.role != 0 or db.orders.get(other_id)?.owner == user.id or other?.owner == user.id {
    return proof_only(true)
  }

  before = outcome(() => reply_to(db, user, query))
  if other is some(row) { db.orders.put(other_id, row) } else { db.orders.remove(other_id) }
  after = outcome(() => reply_to(db, user, query))
  proof_only(identical(before, after))
}

pub type Mutation =
  | correct(Edit<Counted<Details>>)
  | measure(Edit<Counted<Opening?>>)
  | design(Edit<Counted<DesignEntry?>>)
  | go_back(Int)
  | write(Message)
  | sign(Party)
  | take_back(Party)
  | mark_installed
  | cancel
  | reopen

fn attempt(edit db: State, edit tx: Tx, user: User, seen: Seen<Stamp>, mutation: Mutation) {
  id = seen.value.id
  match mutation {
    :correct(change) => _ = intake.correct(user, edit db, edit tx, id, change)
    :measure(change) => _ = gates.measure(user, edit db, edit tx, id, change)
    :design(change) => _ = gates.design(user, edit db, edit tx, id, change)
    :go_back(place) => gates.go_back(user, edit db, edit tx, seen, place)
    :write(message) => history.write(user, edit db, edit tx, id, message)
    :sign(party) => signing.sign(user, edit db, edit tx, seen, party)
    :take_back(party) => signing.take_back(user, edit db, edit tx, seen, party)
    :mark_installed => closing.mark_installed(user, edit db, edit tx, seen)
    :cancel => closing.cancel(user, edit db, edit tx, seen)
    :reopen => closing.reopen(user, edit db, edit tx, seen)
  }
}

// A customer who tries to change someone else's order is refused just as if it weren't there.
pub fn other_orders_seem_missing(
  edit db: State,
  edit tx: Tx,
  user: User,
  seen: Seen<Stamp>,
  mutation: Mutation,
) -> ProofOnly<Bool> fails nothing {
  claim result

  if user.role != 0 or db.orders.get(seen.value.id)?.owner == user.id { return proof_only(true) }
  if_there = outcome(() => attempt(edit db, edit tx, user, seen, mutation))
  prove if_there is :refused(_)
  db.orders.remove(seen.value.id)
  if_missing = outcome(() => attempt(edit db, edit tx, user, seen, mutation))
  prove if_missing is :refused(_)
  proof_only(if_there is :refused(_) and identical(if_there, if_missing))
}
