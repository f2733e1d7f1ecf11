// A history as the page shows it, and the messages that the customer and the shop write in it. This
// is a part and not a module, so that its calls keep the addresses that open tabs know.
part of history

// People choose their own names, so the page also marks what came from the customer.
pub data ShownEntry {
  author: Text,
  is_customer: Bool,
  at: Moment,
  event: Event,
  way_back: WayBack?,
}

// Gives the oldest entry first.
export query list(user: User, db: State, id: Text) -> List<ShownEntry> {
  // The gate that the question shows is the one that going back restores.
  claim if succeeds {
    every place in 0..result.size {
      if result[place].way_back is some(:offered(gate)) {
        place < db.saved_history(id).size
          and gates.is_gate_after(gate, db.saved_history(id)[..place + 1])
      }
    }
  }

  found = access.order(db, user, id)
  entries = access.entries(db, user, found)
  earlier = gates.gates_after(entries)
  List.filled_by(entries.size, place => {
    Entry { author_id, author, at, event } = entries[place]
    ShownEntry {
      author,
      is_customer: author_id == found.customer_id,
      at,
      event,
      way_back: gates.way_back(user, found, earlier[place]),
    }
  })
}

export mutation write(user: User, edit db: State, edit tx: Tx, id: Text, message: Message) {
  found = access.order(db, user, id)
  limits.check_has_room_to_write(db, user, id)
  record(edit db, tx, found, :wrote(message))
}

// Whether the customer has written since the shop last wrote or did anything. The order book asks
// this of every order, so it reads only the end of the history.
pub fn awaits_reply(db: State, user: User, found: Found) -> Bool {
  for place in reverse 0..db.history.count_under(found.id) {
    entry = access.entry(db, user, found.id, place) else panic("a history has no gaps")
    if entry.author_id != found.customer_id { return false }
    if entry.event is :wrote(_) { return true }
  }

  false
}
