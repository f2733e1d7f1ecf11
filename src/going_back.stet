// Going back to an earlier version of a gate, which is rebuilt from the order's history. This is a
// part and not a module, so that its call keeps the address that open tabs know, gates/go_back.
part of gates

// `place` counts the history's entries from 0, oldest first. The numbers come from that history,
// and never from the caller.
export mutation go_back(user: User, edit db: State, edit tx: Tx, seen: Seen<Stamp>, place: Int) {
  spec id = seen.value.id
  spec entries = (old db).saved_history(id)

  // Only staff go back, from the revision that they saw, to just the gate after that entry.
  claim if succeeds {
    user.role is 1 | 2 | 5
      and (old db).saved_order(id) is some(was)
      and was.status is :open
      and was.revision == seen.value.revision
      and 0 <= place < entries.size
      and ends_with_a_version(entries[..place + 1])
      and db.saved_order(id) is some(now)
      and now.opening == last_opening(entries[..place + 1])
      and now.design == last_design(entries[..place + 1])
  }

  // That's one new revision with no signatures, or else nothing changes.
  claim if succeeds {
    (old db).saved_order(id) is some(was)
      and db.saved_order(id) is some(now)
      and if now.opening == was.opening and now.design == was.design {
        identical(db, old db)
      } else {
        now.revision == was.revision + 1
          and now.customer_signature is none
          and now.smith_signature is none
          and now.details == was.details
          and now.status is :open
          and db.orders.differs_only_at(old db.orders, id)
      }
  }

  found = access.order_as_seen(db, user, seen, :go_back)
  earlier = gates_after(access.entries(db, user, found))
  (some(present), some(some(restored))) = (found.order.gate(), earlier.get(place))
    else fail calls.invalid("That entry has no gate to go back to.")

  if restorer_needed(user, found, restored) is some(needed) { fail needed.refusal() }
  if present != restored {
    revised = found.order.revised(restored.opening, restored.design)
    save_revision(edit db, edit tx, found, revised, :went_back(present, restored))
    prove db.saved_order(id)?.details == found.order.details
  }
}

// ## Who can go back

// Going back is no way to change a part of the gate that's someone else's job. This says who it
// would take, or gives none if the user can do all of it.
fn restorer_needed(user: User, found: Found, restored: Gate) -> Restorer? {
  (may_measure, may_design) = (access.installs(user), access.forges(user))
  match (found.order.opening != restored.opening, found.order.design != restored.design) {
    (true, true) if not (may_measure and may_design) => :owner_alone
    (true, false) if not may_measure => :installer
    (false, true) if not may_design => :smith
    else => none
  }
}

// The gate that the user can go back to, or else who could.
pub type WayBack = offered(Gate) | needs(Restorer)

// What an entry offers, given the gate just after it.
pub fn way_back(user: User, found: Found, earlier: Gate?) -> WayBack? {
  restored = try earlier
  if found.order.gate() == restored or not access.may(user, found, :go_back) { return none }
  needed = restorer_needed(user, found, restored) else return :offered(restored)
  :needs(needed)
}

// ## Rebuilding the earlier versions

// Gives, for each entry that changed the measurements or the design, the gate as it stood just
// after. There's none before the first design.
pub fn gates_after(entries: [Entry]) -> List<Gate?> {
  claim result.size == entries.size
  claim every place in 0..entries.size { is_gate_after(result[place], entries[..place + 1]) }

  var opening: Opening? = none, design: Design? = none, gates = List<Gate?>()
  for at, entry in entries {
    invariant opening == last_opening(entries[..at]) and design == last_design(entries[..at])
    invariant gates.size == at
    invariant every place in 0..at { is_gate_after(gates[place], entries[..place + 1]) }

    match entry.event {
      :measured(_, now) => opening = now
      :designed(_, now) => design = now
      :went_back(_, now) => (opening, design) = (some(now.opening), some(now.design))
      else => {
        gates.push(none)
        continue
      }
    }

    gates.push(Gate.of(opening, design))
  }

  gates
}

pub spec fn is_gate_after(given: Gate?, entries: [Entry]) -> Bool {
  match given {
    some(gate) => ends_with_a_version(entries)
      and last_opening(entries) == gate.opening
      and last_design(entries) == gate.design
    none => not ends_with_a_version(entries)
  }
}

// Whether the last of these changed the gate, and isn't from before the first design.
spec fn ends_with_a_version(entries: [Entry]) -> Bool {
  entries.last()?.event is some(:measured(_, _) | :designed(_, _) | :went_back(_, _))
    and last_opening(entries) is not none
    and last_design(entries) is not none
}

spec fn last_opening(entries: [Entry]) -> Opening? {
  match (try entries.last()).event {
    :measured(_, now) => now
    :went_back(_, now) => now.opening
    else => last_opening(entries[..entries.size - 1])
  }
}

spec fn last_design(entries: [Entry]) -> Design? {
  match (try entries.last()).event {
    :designed(_, now) => now
    :went_back(_, now) => now.design
    else => last_design(entries[..entries.size - 1])
  }
}
