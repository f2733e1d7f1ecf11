// Opening an order.
import calls
import server/backend { After, Tx, User }
import ./access { Found }
import ./history
import ./order { Details, Order }
import ./state { State }

// Returns the new order's id.
export mutation request(_user: User, details: Details) -> After<NewOrder, Text> {
  After(NewOrder { id: random_id(), details })
}

data NewOrder { id: Text, details: Details }

NewOrder is backend.Change {
  fn save(self, user: User, edit db: State, edit tx: Tx) -> Text {
    if db.orders.has(@id) {
      fail calls.invalid("The order couldn't be opened. Please try again.")
    }

    opened = Order { details: @details, opened_at: tx.now }
    history.save(edit db, tx, Found { id: @id, customer_id: user.id, order: opened }, :opened)
    @id
  }
}

// These can't be mistaken for each other when they're chalked on a bar, and they spell no words.
const id_letters = "23456789CDFHJKMNPRTVWX"

// An id is random, since numbers in sequence would tell a customer about other people's orders.
fn random_id() -> Text {
  var id = ""
  for place in 0..8 {
    if place == 4 { id.add("-") }
    id.push(id_letters[Random.below(id_letters.size)])
  }

  id
}
