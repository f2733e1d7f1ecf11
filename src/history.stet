// What has happened to each order, and the messages between its customer and the shop.
import server/backend { Tx, User }
import server/private_rows { Private }
import ../share/gate { Design, Gate, Opening }
import ./access { Found, Restorer }
import ./account
import ./limits
import ./order { Details, Party }
import ./order_rules
import ./state { State }

pub type Message = Text
  where not it.is_blank() and it.char_count() <= 1_000, "Write a message of up to 1,000 characters."

pub type Event =
  | opened
  | corrected  // Earlier releases saved this, which doesn't say what changed.
  | changed_details(was: Details, now: Details)
  | measured(was: Opening?, now: Opening)
  | designed(was: Design?, now: Design)
  | went_back(was: Gate, now: Gate)
  | signed(party: Party, revision: Int)
  | took_back
  | canceled_signatures
  | installed
  | canceled
  | reopened
  | wrote(Message)

// `author` is the name that they had at the time.
pub data Entry { author_id: Text, author: Text, at: Moment, event: Event }

// Saves an order that the caller has changed, and says in its history what they did.
pub fn save(edit db: State, tx: Tx, found: Found, event: Event) {
  claim identical(db.saved_order(found.id), some(found.order))
  claim db.orders.row(found.id)?.owner == found.customer_id
  claim only_adds_own_entries(old db, db, found, tx.user_id)
  claim only_adds_event(old db, db, found.id, event)

  db.orders.put(found.id, Private(found.customer_id, found.order))
  record(edit db, tx, found, event)
}

pub fn record(edit db: State, tx: Tx, found: Found, event: Event) {
  claim only_adds_own_entries(old db, db, found, tx.user_id)
  claim only_adds_event(old db, db, found.id, event)

  entry = Entry {
    author_id: tx.user_id,
    author: account.name_of(db, tx.user_id),
    at: tx.now,
    event,
  }

  db.history.insert((found.id, db.history.count_under(found.id)), Private(found.customer_id, entry))
}

// The proofs of the rules about a history's entries rest on this.
spec fn only_adds_own_entries(before: State, after: State, found: Found, user_id: Text) -> Bool {
  every key: (Text, Int) {
    row = after.history.row(key)
    identical(row, before.history.row(key))
      or (key == (found.id, before.history.count_under(found.id))
        and row?.owner == found.customer_id
        and order_rules.inside(row)?.author_id == user_id)
  }
}

// The proof that a history tells of each change to its gate rests on this.
spec fn only_adds_event(before: State, after: State, id: Text, event: Event) -> Bool {
  key = (id, before.history.count_under(id))
  before.history.row(key) is none
    and order_rules.inside(after.history.row(key)) is some(entry)
    and identical(entry.event, event)
    and after.history.differs_only_at(before.history, key)
}

// Whether the customer has written since the shop last wrote or did anything. The order book asks
// this of every order, so it reads only the end of the history.
pub fn awaits_reply(db: State, user: User, found: Found) -> Bool {
  for place in reverse 0..db.history.count_under(found.id) {
    entry = access.entry(db, user, found.id, place) else panic("a history has no gaps")
    if entry.author_id != found.customer_id { return false }
    if entry.event is :wrote(_) { return true }
  }

  false
}

// Gives, for each entry that changed the measurements or the design, the gate as it stood just
// after. There's none before the first design.
pub fn gates_after(entries: [Entry]) -> List<Gate?> {
  claim result.size == entries.size
  claim every place in 0..entries.size { is_gate_after(result[place], entries[..place + 1]) }

  var opening: Opening? = none, design: Design? = none, gates = List<Gate?>()
  for at, entry in entries {
    invariant opening == last_opening(entries[..at]) and design == last_design(entries[..at])
    invariant gates.size == at
    invariant every place in 0..at { is_gate_after(gates[place], entries[..place + 1]) }

    match entry.event {
      :measured(_, now) => opening = now
      :designed(_, now) => design = now
      :went_back(_, now) => (opening, design) = (some(now.opening), some(now.design))
      else => {
        gates.push(none)
        continue
      }
    }

    gates.push(Gate.of(opening, design))
  }

  gates
}

spec fn is_gate_after(given: Gate?, entries: [Entry]) -> Bool {
  match given {
    some(gate) => ends_with_a_version(entries)
      and last_opening(entries) == gate.opening
      and last_design(entries) == gate.design
    none => not ends_with_a_version(entries)
  }
}

// Whether the last of these changed the gate, and isn't from before the first design.
pub spec fn ends_with_a_version(entries: [Entry]) -> Bool {
  entries.last()?.event is some(:measured(_, _) | :designed(_, _) | :went_back(_, _))
    and last_opening(entries) is not none
    and last_design(entries) is not none
}

pub spec fn last_opening(entries: [Entry]) -> Opening? {
  match (try entries.last()).event {
    :measured(_, now) => now
    :went_back(_, now) => now.opening
    else => last_opening(entries[..entries.size - 1])
  }
}

pub spec fn last_design(entries: [Entry]) -> Design? {
  match (try entries.last()).event {
    :designed(_, now) => now
    :went_back(_, now) => now.design
    else => last_design(entries[..entries.size - 1])
  }
}

// The gate that the user can go back to, or else who could.
pub type WayBack = offered(Gate) | needs(Restorer)

fn way_back(user: User, found: Found, earlier: Gate?) -> WayBack? {
  restored = try earlier
  if found.order.gate() == restored or not access.may(user, found, :go_back) { return none }
  needed = access.restorer_needed(user, found, restored) else return :offered(restored)
  :needs(needed)
}

// People choose their own names, so the page also marks what came from the customer.
pub data ShownEntry {
  author: Text,
  is_customer: Bool,
  at: Moment,
  event: Event,
  way_back: WayBack?,
}

// Gives the oldest entry first.
export query list(user: User, db: State, id: Text) -> List<ShownEntry> {
  // The gate that the question shows is the one that going back restores.
  claim if succeeds {
    every place in 0..result.size {
      if result[place].way_back is some(:offered(gate)) {
        place < db.saved_history(id).size and is_gate_after(gate, db.saved_history(id)[..place + 1])
      }
    }
  }

  found = access.order(db, user, id)
  entries = access.entries(db, user, found)
  earlier = gates_after(entries)
  List.filled_by(entries.size, place => {
    Entry { author_id, author, at, event } = entries[place]
    ShownEntry {
      author,
      is_customer: author_id == found.customer_id,
      at,
      event,
      way_back: way_back(user, found, earlier[place]),
    }
  })
}

export mutation write(user: User, edit db: State, edit tx: Tx, id: Text, message: Message) {
  found = access.order(db, user, id)
  limits.check_has_room_to_write(db, user, id)
  record(edit db, tx, found, :wrote(message))
}
