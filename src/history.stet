// What has happened to each order, as it's saved. Its part timeline.stet serves that to the page.
import server/backend { Tx, User }
import server/private_rows { Private }
import ../share/gate { Design, Gate, Opening }
import ./access { Found }
import ./account
import ./gates { WayBack }
import ./limits
import ./order { Details, Party }
import ./order_rules
import ./state { State }

part timeline

pub type Message = Text
  where not it.is_blank() and it.char_count() <= 1_000, "Write a message of up to 1,000 characters."

pub type Event =
  | opened
  | corrected  // Earlier releases saved this, which doesn't say what changed.
  | changed_details(was: Details, now: Details)
  | measured(was: Opening?, now: Opening)
  | designed(was: Design?, now: Design)
  | went_back(was: Gate, now: Gate)
  | signed(party: Party, revision: Int)
  | took_back
  | canceled_signatures
  | installed
  | canceled
  | reopened
  | wrote(Message)

// `author` is the name that they had at the time.
pub data Entry { author_id: Text, author: Text, at: Moment, event: Event }

// Saves an order that the caller has changed, and says in its history what they did.
pub fn save(edit db: State, tx: Tx, found: Found, event: Event) {
  claim identical(db.saved_order(found.id), some(found.order))
  claim db.orders.row(found.id)?.owner == found.customer_id
  claim only_adds_own_entries(old db, db, found, tx.user_id)
  claim only_adds_event(old db, db, found.id, event)

  db.orders.put(found.id, Private(found.customer_id, found.order))
  record(edit db, tx, found, event)
}

pub fn record(edit db: State, tx: Tx, found: Found, event: Event) {
  claim only_adds_own_entries(old db, db, found, tx.user_id)
  claim only_adds_event(old db, db, found.id, event)

  entry = Entry {
    author_id: tx.user_id,
    author: account.name_of(db, tx.user_id),
    at: tx.now,
    event,
  }

  db.history.insert((found.id, db.history.count_under(found.id)), Private(found.customer_id, entry))
}

// The proofs of the rules about a history's entries rest on this.
spec fn only_adds_own_entries(before: State, after: State, found: Found, user_id: Text) -> Bool {
  every key: (Text, Int) {
    row = after.history.row(key)
    identical(row, before.history.row(key))
      or (key == (found.id, before.history.count_under(found.id))
        and row?.owner == found.customer_id
        and order_rules.inside(row)?.author_id == user_id)
  }
}

// The proof that a history tells of each change to its gate rests on this.
spec fn only_adds_event(before: State, after: State, id: Text, event: Event) -> Bool {
  key = (id, before.history.count_under(id))
  before.history.row(key) is none
    and order_rules.inside(after.history.row(key)) is some(entry)
    and identical(entry.event, event)
    and after.history.differs_only_at(before.history, key)
}
