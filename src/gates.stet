// Measuring an opening, designing its gate, and going back to an earlier version of both.
import calls { Edit, Seen }
import server/backend { Tx, User }
import ../share/design_entry { DesignEntry }
import ../share/gate { Opening }
import ./access { Found }
import ./history { Event }
import ./late_requests { Counted, Stamp }
import ./notices
import ./order { Order }
import ./state { State }

export mutation measure(
  user: User,
  edit db: State,
  edit tx: Tx,
  id: Text,
  change: Edit<Counted<Opening?>>,
) -> Counted<Opening?> {
  // The form began with the saved measurements and their count, and what it sent is saved.
  claim if succeeds {
    (old db).saved_order(id) is some(was)
      and late_requests.sent(change, was.opening, was.opening_changes) is some(some(sent))
      and db.saved_order(id)?.opening == sent
  }

  found = access.order_to_change(db, user, id, :measure)
  opening = change.over(found.order.counted_opening()).content
    else fail calls.invalid("Enter the measurements.")
  if found.order.opening == opening { return found.order.counted_opening() }

  revised = found.order.revised(opening, found.order.design)
  save_revision(edit db, edit tx, found, revised, :measured(found.order.opening, opening))
  revised.counted_opening()
}

export mutation design(
  user: User,
  edit db: State,
  edit tx: Tx,
  id: Text,
  change: Edit<Counted<DesignEntry?>>,
) -> Counted<DesignEntry?> {
  claim if succeeds {
    (old db).saved_order(id) is some(was)
      and late_requests.sent(change, was.design.map(it => DesignEntry.of(it)), was.design_changes)
        is some(some(sent))
      and db.saved_order(id)?.design == sent.design()
  }

  found = access.order_to_change(db, user, id, :design)
  entered = change.over(found.order.counted_design()).content
  chosen = entered?.design() else fail calls.invalid("Enter the design.")
  if found.order.design == chosen { return found.order.counted_design() }

  revised = found.order.revised(found.order.opening, chosen)
  save_revision(edit db, edit tx, found, revised, :designed(found.order.design, chosen))
  revised.counted_design()
}

// `place` counts the history's entries from 0, oldest first. The numbers come from that history,
// and never from the caller.
export mutation go_back(user: User, edit db: State, edit tx: Tx, seen: Seen<Stamp>, place: Int) {
  spec id = seen.value.id
  spec entries = (old db).saved_history(id)

  // Only staff go back, from the revision that they saw, to just the gate after that entry.
  claim if succeeds {
    user.role is 1 | 2 | 5
      and (old db).saved_order(id) is some(was)
      and was.status is :open
      and was.revision == seen.value.revision
      and 0 <= place < entries.size
      and history.ends_with_a_version(entries[..place + 1])
      and db.saved_order(id) is some(now)
      and now.opening == history.last_opening(entries[..place + 1])
      and now.design == history.last_design(entries[..place + 1])
  }

  // That's one new revision with no signatures, or else nothing changes.
  claim if succeeds {
    (old db).saved_order(id) is some(was)
      and db.saved_order(id) is some(now)
      and if now.opening == was.opening and now.design == was.design {
        identical(db, old db)
      } else {
        now.revision == was.revision + 1
          and now.customer_signature is none
          and now.smith_signature is none
          and now.details == was.details
          and now.status is :open
          and db.orders.differs_only_at(old db.orders, id)
      }
  }

  found = access.order_as_seen(db, user, seen, :go_back)
  earlier = history.gates_after(access.entries(db, user, found))
  (some(present), some(some(restored))) = (found.order.gate(), earlier.get(place))
    else fail calls.invalid("That entry has no gate to go back to.")

  access.permit_restoring(user, found, restored)
  if present != restored {
    revised = found.order.revised(restored.opening, restored.design)
    save_revision(edit db, edit tx, found, revised, :went_back(present, restored))
    prove db.saved_order(id)?.details == found.order.details
  }
}

fn save_revision(edit db: State, edit tx: Tx, found: Found, revised: Order, event: Event) {
  history.save(edit db, tx, Found { ..found, order: revised }, event)
  if found.order.is_signed() { history.record(edit db, tx, found, :canceled_signatures) }
  if found.order.customer_signature is not none { notices.add(edit tx, found, :signature_canceled) }
}
