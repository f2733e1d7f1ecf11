// Anyone can join, and nothing in an order is ever deleted. So these limits keep one stranger from
// filling the order book, or from swamping an order's history with what they can repeat at will.
import calls
import server/backend { User }
import ./access
import ./order_rules
import ./state { State }

const max_unmeasured = 10
const max_entries = 1_000

// How many entries a customer may make in a row. There's more room for signing, so that messages
// never get in its way.
const max_in_a_row = 50
const max_in_a_row_to_sign = 100

pub fn check_has_room_to_request(db: State, user: User) {
  if access.is_staff(user) { return }

  // An order that only lacks the rise for its way counts as measured.
  waiting =
    access.orders(db, user).count(it => it.order.status is :open and it.order.opening is none)
  if waiting >= max_unmeasured {
    fail calls.invalid("You have many gates waiting to be measured. Ask the shop to add another.")
  }
}

// For a message, or a correction of the details.
pub fn check_has_room_to_write(db: State, user: User, id: Text) {
  claim if succeeds { not must_wait(db, user, id, 100) }

  if db.history.count_under(id) >= max_entries {
    fail calls.invalid("This order's history is full. Please phone instead.")
  }

  check_entries_in_a_row(db, user, id, max_in_a_row)
}

pub fn check_has_room_to_sign(db: State, user: User, id: Text) {
  check_entries_in_a_row(db, user, id, max_in_a_row_to_sign)
}

// A customer who has made a history's last `limit` entries has to wait for the shop.
fn check_entries_in_a_row(db: State, user: User, id: Text, limit: Size) {
  claim fails == must_wait(db, user, id, limit)

  size = db.history.count_under(id)
  if access.is_staff(user) or size < limit { return }
  if every place in size - limit..size { access.entry(db, user, id, place)?.author_id == user.id } {
    fail calls.invalid("Please wait for the shop to answer, or phone instead.")
  }
}

pub spec fn must_wait(db: State, user: User, id: Text, limit: Size) -> Bool {
  size = db.history.count_under(id)
  user.role is not 1 | 2 | 5 and size >= limit and every place in size - limit..size {
    row = db.history.row((id, place))
    row?.owner == user.id and order_rules.inside(row)?.author_id == user.id
  }
}
