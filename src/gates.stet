// Measuring an opening, and designing its gate. Its part going_back.stet restores both.
import calls { Edit, Seen }
import server/backend { Tx, User }
import ../share/design_entry { DesignEntry }
import ../share/gate { Design, Gate, Opening }
import ../share/restorer { Restorer }
import ./access { Found }
import ./history { Entry, Event }
import ./late_requests { Counted, Stamp }
import ./notices
import ./order { Order }
import ./state { State }

part going_back

export mutation measure(
  user: User,
  edit db: State,
  edit tx: Tx,
  id: Text,
  change: Edit<Counted<Opening?>>,
) -> Counted<Opening?> {
  // The form began with the saved measurements and their count, and what it sent is saved.
  claim if succeeds {
    (old db).saved_order(id) is some(was)
      and late_requests.sent(change, was.opening, was.opening_changes) is some(some(sent))
      and db.saved_order(id)?.opening == sent
  }

  found = access.order_to_change(db, user, id, :measure)
  opening = change.over(found.order.counted_opening()).content
    else fail calls.invalid("Enter the measurements.")
  if found.order.opening == opening { return found.order.counted_opening() }

  revised = found.order.revised(opening, found.order.design)
  save_revision(edit db, edit tx, found, revised, :measured(found.order.opening, opening))
  revised.counted_opening()
}

export mutation design(
  user: User,
  edit db: State,
  edit tx: Tx,
  id: Text,
  change: Edit<Counted<DesignEntry?>>,
) -> Counted<DesignEntry?> {
  claim if succeeds {
    (old db).saved_order(id) is some(was)
      and late_requests.sent(change, was.design.map(it => DesignEntry.of(it)), was.design_changes)
        is some(some(sent))
      and db.saved_order(id)?.design == sent.design()
  }

  found = access.order_to_change(db, user, id, :design)
  entered = change.over(found.order.counted_design()).content
  chosen = entered?.design() else fail calls.invalid("Enter the design.")
  if found.order.design == chosen { return found.order.counted_design() }

  revised = found.order.revised(found.order.opening, chosen)
  save_revision(edit db, edit tx, found, revised, :designed(found.order.design, chosen))
  revised.counted_design()
}

fn save_revision(edit db: State, edit tx: Tx, found: Found, revised: Order, event: Event) {
  history.save(edit db, tx, Found { ..found, order: revised }, event)
  if found.order.is_signed() { history.record(edit db, tx, found, :canceled_signatures) }
  if found.order.customer_signature is not none { notices.add(edit tx, found, :signature_canceled) }
}
