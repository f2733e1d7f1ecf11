// Measuring an opening, designing its gate, and going back to an earlier version of both.
import calls { Edit, Seen }
import server/backend { Tx, User }
import ../share/gate { Design, Gate, Opening }
import ./access { Found }
import ./history { Event }
import ./notices
import ./order { Order }
import ./state { State }
import ./workflow { Version }

// An Edit can't overwrite numbers that someone else has saved since the form was opened.
export mutation measure(
  user: User,
  edit db: State,
  edit tx: Tx,
  id: Text,
  change: Edit<Opening?>,
) -> Opening? {
  claim if succeeds {
    sent = change.over((old db).saved_order(id)?.opening) catch _ { none }
    sent is not none and db.saved_order(id)?.opening == sent
  }

  found = access.order_to_change(db, user, id, :measure)
  opening = change.over(found.order.opening) else fail calls.invalid("Enter the measurements.")
  if found.order.opening != opening {
    revised = Order { ..found.order.next_revision(), opening }
    save_revision(edit db, edit tx, found, revised, :measured(found.order.opening, opening))
  }

  opening
}

export mutation design(
  user: User,
  edit db: State,
  edit tx: Tx,
  id: Text,
  change: Edit<Design?>,
) -> Design? {
  claim if succeeds {
    sent = change.over((old db).saved_order(id)?.design) catch _ { none }
    sent is not none and db.saved_order(id)?.design == sent
  }

  found = access.order_to_change(db, user, id, :design)
  chosen = change.over(found.order.design) else fail calls.invalid("Enter the design.")
  if found.order.design != chosen {
    revised = Order { ..found.order.next_revision(), design: chosen }
    save_revision(edit db, edit tx, found, revised, :designed(found.order.design, chosen))
  }

  chosen
}

// `place` counts the history's entries from 0, oldest first. The numbers come from that history,
// and never from the caller.
export mutation go_back(user: User, edit db: State, edit tx: Tx, seen: Seen<Version>, place: Int) {
  spec id = seen.value.id
  spec entries = (old db).saved_history(id)

  // Only staff go back, from the revision that they saw, to just the gate after that entry.
  claim if succeeds {
    user.role is 1 | 2 | 5
      and (old db).saved_order(id) is some(was)
      and was.status is :open
      and was.revision == seen.value.revision
      and 0 <= place < entries.size
      and history.ends_with_a_version(entries[..place + 1])
      and db.saved_order(id) is some(now)
      and now.opening == history.last_opening(entries[..place + 1])
      and now.design == history.last_design(entries[..place + 1])
  }

  // That's one new revision with no signatures, or else nothing changes.
  claim if succeeds {
    (old db).saved_order(id) is some(was)
      and db.saved_order(id) is some(now)
      and if now.opening == was.opening and now.design == was.design {
        identical(db, old db)
      } else {
        now.revision == was.revision + 1
          and now.customer_signature is none
          and now.smith_signature is none
          and now.details == was.details
          and now.status is :open
          and db.orders.differs_only_at(old db.orders, id)
      }
  }

  found = access.order_to_decide(db, user, seen, :go_back)
  earlier = history.gates_after(access.entries(db, user, found))
  (some(present), some(some(restored))) = (found.order.gate(), earlier.get(place))
    else fail calls.invalid("That entry has no gate to go back to.")

  access.permit_restoring(user, found, restored)
  if present != restored {
    Gate { opening, design } = restored
    revised = Order { ..found.order.next_revision(), opening, design }
    save_revision(edit db, edit tx, found, revised, :went_back(present, restored))
  }
}

fn save_revision(edit db: State, edit tx: Tx, found: Found, revised: Order, event: Event) {
  history.save(edit db, tx, Found { ..found, order: revised }, event)
  if found.order.is_signed() { history.record(edit db, tx, found, :canceled_signatures) }
  if found.order.customer_signature is not none { notices.add(edit tx, found, :signature_canceled) }
}
