// What has happened to each order, and the messages between its customer and the shop.
import server/backend { Tx, User }
import server/private_rows { Private }
import ../share/gate { Design, Gate, Opening }
import ./access { Found }
import ./account
import ./gates { WayBack }
import ./limits
import ./order { Details, Party }
import ./order_rules
import ./state { State }

pub type Message = Text
  where not it.is_blank() and it.char_count() <= 1_000, "Write a message of up to 1,000 characters."

pub type Event =
  | opened
  | corrected  // Earlier releases saved this, which doesn't say what changed.
  | changed_details(was: Details, now: Details)
  | measured(was: Opening?, now: Opening)
  | designed(was: Design?, now: Design)
  | went_back(was: Gate, now: Gate)
  | signed(party: Party, revision: Int)
  | took_back
  | canceled_signatures
  | installed
  | canceled
  | reopened
  | wrote(Message)

// `author` is the name that they had at the time.
pub data Entry { author_id: Text, author: Text, at: Moment, event: Event }

// Saves an order that the caller has changed, and says in its history what they did.
pub fn save(edit db: State, tx: Tx, found: Found, event: Event) {
  claim identical(db.saved_order(found.id), some(found.order))
  claim db.orders.row(found.id)?.owner == found.customer_id
  claim only_adds_own_entries(old db, db, found, tx.user_id)
  claim only_adds_event(old db, db, found.id, event)

  db.orders.put(found.id, Private(found.customer_id, found.order))
  record(edit db, tx, found, event)
}

pub fn record(edit db: State, tx: Tx, found: Found, event: Event) {
  claim only_adds_own_entries(old db, db, found, tx.user_id)
  claim only_adds_event(old db, db, found.id, event)

  entry = Entry {
    author_id: tx.user_id,
    author: account.name_of(db, tx.user_id),
    at: tx.now,
    event,
  }

  db.history.insert((found.id, db.history.count_under(found.id)), Private(found.customer_id, entry))
}

// The proofs of the rules about a history's entries rest on this.
spec fn only_adds_own_entries(before: State, after: State, found: Found, user_id: Text) -> Bool {
  every key: (Text, Int) {
    row = after.history.row(key)
    identical(row, before.history.row(key))
      or (key == (found.id, before.history.count_under(found.id))
        and row?.owner == found.customer_id
        and order_rules.inside(row)?.author_id == user_id)
  }
}

// The proof that a history tells of each change to its gate rests on this.
spec fn only_adds_event(before: State, after: State, id: Text, event: Event) -> Bool {
  key = (id, before.history.count_under(id))
  before.history.row(key) is none
    and order_rules.inside(after.history.row(key)) is some(entry)
    and identical(entry.event, event)
    and after.history.differs_only_at(before.history, key)
}

// Whether the customer has written since the shop last wrote or did anything. The order book asks
// this of every order, so it reads only the end of the history.
pub fn awaits_reply(db: State, user: User, found: Found) -> Bool {
  for place in reverse 0..db.history.count_under(found.id) {
    entry = access.entry(db, user, found.id, place) else panic("a history has no gaps")
    if entry.author_id != found.customer_id { return false }
    if entry.event is :wrote(_) { return true }
  }

  false
}

// People choose their own names, so the page also marks what came from the customer.
pub data ShownEntry {
  author: Text,
  is_customer: Bool,
  at: Moment,
  event: Event,
  way_back: WayBack?,
}

// Gives the oldest entry first.
export query list(user: User, db: State, id: Text) -> List<ShownEntry> {
  // The gate that the question shows is the one that going back restores.
  claim if succeeds {
    every place in 0..result.size {
      if result[place].way_back is some(:offered(gate)) {
        place < db.saved_history(id).size
          and gates.is_gate_after(gate, db.saved_history(id)[..place + 1])
      }
    }
  }

  found = access.order(db, user, id)
  entries = access.entries(db, user, found)
  earlier = gates.gates_after(entries)
  List.filled_by(entries.size, place => {
    Entry { author_id, author, at, event } = entries[place]
    ShownEntry {
      author,
      is_customer: author_id == found.customer_id,
      at,
      event,
      way_back: gates.way_back(user, found, earlier[place]),
    }
  })
}

export mutation write(user: User, edit db: State, edit tx: Tx, id: Text, message: Message) {
  found = access.order(db, user, id)
  limits.check_has_room_to_write(db, user, id)
  record(edit db, tx, found, :wrote(message))
}
