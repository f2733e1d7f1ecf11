// Opening an order, and correcting what it's called and where it is.
import calls { Edit }
import server/backend { After, Staff, Tx, User }
import ./access { Found }
import ./history
import ./late_requests { Counted }
import ./limits
import ./order { Details, Order }
import ./state { State }

// A customer asks for a gate. This returns the new order's id.
export mutation request(_user: User, details: Details) -> After<Request, Text> {
  After(Request { id: random_id(), details })
}

data Request { id: Text, details: Details }

Request is backend.Change {
  fn save(self, user: User, edit db: State, edit tx: Tx) -> Text {
    limits.check_has_room_to_request(db, user)
    open(edit db, tx, @id, user.id, @details)
  }
}

// The shop takes an order at the counter or by phone.
export mutation open_for(
  _staff: Staff,
  details: Details,
  customer_id: Text,
) -> After<CounterOrder, Text> {
  After(CounterOrder { id: random_id(), details, customer_id })
}

data CounterOrder { id: Text, details: Details, customer_id: Text }

CounterOrder is backend.Change {
  fn save(self, _staff: Staff, edit db: State, edit tx: Tx) -> Text {
    if tx.members.get(@customer_id)?.disabled != false {
      fail calls.invalid("That customer's account has been disabled or removed.")
    }

    open(edit db, tx, @id, @customer_id, @details)
  }
}

fn open(edit db: State, tx: Tx, id: Str, customer_id: Str, details: Details) -> Text {
  if db.orders.has(id) {
    fail calls.invalid("The order couldn't be opened. Please try again.")
  }

  opened = Found { id, customer_id, order: Order { details, opened_at: tx.now } }
  history.save(edit db, tx, opened, :opened)
  id
}

export mutation correct(
  user: User,
  edit db: State,
  edit tx: Tx,
  id: Text,
  change: Edit<Counted<Details>>,
) -> Counted<Details> {
  // The form began with the saved details and their count, and what it sent is saved.
  claim if succeeds {
    (old db).saved_order(id) is some(saved)
      and late_requests.sent(change, saved.details, saved.details_changes) is some(sent)
      and db.saved_order(id)?.details == sent
  }

  var found = access.order_to_change(db, user, id, :correct)
  was = copy found.order.details
  details = change.over(found.order.counted_details()).content
  if details.address != was.address { access.permit(user, found, :change_address) }
  if details != was {
    limits.check_has_room_to_write(db, user, id)
    found.order.details = details
    found.order.details_changes += 1
    history.save(edit db, tx, found, :changed_details(was, details))
  }

  found.order.counted_details()
}

// These can't be mistaken for each other when they're chalked on a bar, and they spell no words.
const id_letters = "23456789CDFHJKMNPRTVWX"

// An id is random, since numbers in sequence would tell a customer about other people's orders.
fn random_id() -> Text {
  var id = ""
  for place in 0..8 {
    if place == 4 { id.add("-") }
    id.push(id_letters[Random.below(id_letters.size)])
  }

  id
}
