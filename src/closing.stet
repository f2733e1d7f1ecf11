// Closing an order, because its gate is installed or is no longer wanted, and reopening one.
import calls { Seen }
import server/backend { Tx, User }
import ./access
import ./history
import ./late_requests { Stamp }
import ./notices
import ./order { Order }
import ./state { State }

export mutation mark_installed(user: User, edit db: State, edit tx: Tx, seen: Seen<Stamp>) {
  var found = access.order_as_seen(db, user, seen, :mark_installed)
  found.order.status = :installed
  history.save(edit db, tx, found, :installed)
}

// The signatures go too, so that nobody cuts iron for a canceled gate.
export mutation cancel(user: User, edit db: State, edit tx: Tx, seen: Seen<Stamp>) {
  var found = access.order_as_seen(db, user, seen, :cancel)
  if found.order.customer_signature is not none { notices.add(edit tx, found, :signature_canceled) }
  found.order = Order { ..found.order.next_revision(), status: :canceled }
  history.save(edit db, tx, found, :canceled)
}

export mutation reopen(user: User, edit db: State, edit tx: Tx, seen: Seen<Stamp>) {
  var found = access.order_as_seen(db, user, seen, :reopen)
  if found.order.status is :installed { found.order.was_installed = true }

  // Another release may have canceled it and left its signatures.
  if found.order.status is :canceled and found.order.is_signed() {
    found.order = found.order.next_revision()
  }

  found.order.status = :open
  found.order.undo_count += 1
  history.save(edit db, tx, found, :reopened)
}
