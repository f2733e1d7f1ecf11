// The rules about how an order may change. `State.rules` holds every change to them, and so they
// don't share any code with the mutations that they judge. They're grouped as they are there.
//
// `was` and `now` are always the order before and after a change. `old_row` and `new_row` are a
// table's rows, which have an owner, and are none if the row wasn't there.
import server/private_rows { Private }
import ./history { Event }
import ./order { Order, Signature, Status }
import ./roles { Role }
import ./state { State }

// Only rules and claims may call this, as main.stet says. It gives none for a row that isn't there.
pub fn inside<T: Copy>(row: Private<T>?) -> T? {
  claim (result is none) == (row is none)  // The rules let through what they can't see.

  stored = try row
  copy try stored.read(private_rows.read_as(stored.owner))
}

// Whether `holds` of each order that a change edits. One that's added or removed isn't tested.
fn all_edits(before: State, after: State, holds: fn(Text, Order, Order) -> Bool) -> Bool {
  after.orders.all_changes(before.orders, (id, old_row, new_row) => {
    was = inside(old_row) else return true
    now = inside(new_row) else return true
    holds(id, was, now)
  })
}

fn is_unsigned(saved: Order) -> Bool {
  saved.customer_signature is none and saved.smith_signature is none
}

// ## Who may change what

pub fn keeps_its_customer(before: State, after: State) -> Bool {
  after.orders.all_changes(before.orders, (_, old_row, new_row) => {
    old_row is none or new_row?.owner == old_row?.owner
  })
}

pub fn customers_keep_to_their_own(before: State, after: State, user_id: Str, rank: Int) -> Bool {
  rank >= Role.installer.rank()
    or (after.orders.all_changes(before.orders, (_, _, new_row) => new_row?.owner == user_id)
      and after.history.all_changes(before.history, (_, _, new_row) => new_row?.owner == user_id))
}

pub fn installer_measures(before: State, after: State, role: Role) -> Bool {
  role is :installer | :owner or after.orders.all_changes(before.orders, (_, old_row, new_row) => {
    inside(new_row)?.opening == inside(old_row)?.opening
  })
}

pub fn smith_designs(before: State, after: State, role: Role) -> Bool {
  role is :smith | :owner or after.orders.all_changes(before.orders, (_, old_row, new_row) => {
    inside(new_row)?.design == inside(old_row)?.design
  })
}

// Otherwise the shop could deliver a gate to an opening that nobody measured.
pub fn staff_move_measured_gates(before: State, after: State, rank: Int) -> Bool {
  rank >= Role.installer.rank() or all_edits(before, after, (_, was, now) => {
    was.opening is none or now.details.address == was.details.address
  })
}

// ## Histories

pub fn entries_are_true(before: State, after: State, user_id: Str) -> Bool {
  after.history.all_changes(before.history, ((id, _), _, new_row) => {
    entry = inside(new_row) else return true
    entry.author_id == user_id and new_row?.owner == after.orders.get(id)?.owner
  })
}

pub fn old_details_are_kept(before: State, after: State) -> Bool {
  all_edits(before, after, (id, was, now) => {
    if now.details == was.details { return true }
    entry = inside(after.history.get((id, before.history.count_under(id)))) else return false
    entry.event == :changed_details(was.details, now.details)
  })
}

// Going back rebuilds a gate from its history, so that has to have each change to it, and no other.
pub fn gate_changes_are_kept(before: State, after: State) -> Bool {
  are_all_there = after.orders.all_changes(before.orders, (id, old_row, new_row) => {
    (was, now) = (inside(old_row), inside(new_row))
    if now?.opening == was?.opening and now?.design == was?.design { return true }
    entry = inside(after.history.get((id, before.history.count_under(id)))) else return false
    tells_of_change(entry.event, was, now)
  })

  are_all_there and after.history.all_changes(before.history, ((id, _), _, new_row) => {
    entry = inside(new_row) else return true
    entry.event is not :measured(_, _) | :designed(_, _) | :went_back(_, _)
      or tells_of_change(entry.event, inside(before.orders.get(id)), inside(after.orders.get(id)))
  })
}

fn tells_of_change(event: Event, was: Order?, now: Order?) -> Bool {
  openings = (was?.opening, now?.opening)
  designs = (was?.design, now?.design)
  match event {
    :measured(from, to) => openings == (from, some(to)) and designs.0 == designs.1
    :designed(from, to) => designs == (from, some(to)) and openings.0 == openings.1
    :went_back(from, to) => openings == (some(from.opening), some(to.opening))
      and designs == (some(from.design), some(to.design))
    else => false
  }
}

// A history is never trimmed, so a customer mustn't be able to grow one without the shop's help.
pub fn customers_wait_for_the_shop(before: State, after: State, user_id: Str, rank: Int) -> Bool {
  rank >= Role.installer.rank()
    or after.history.all_changes(before.history, ((id, place), _, _) => {
      was = inside(before.orders.get(id)) else return true
      now = inside(after.orders.get(id)) else return true
      if is_unsigned(now) and not is_unsigned(was) { return true }
      not made_all_before(before, user_id, id, place, 100)
    })
}

// Whether this customer made all of the `count` entries before `place` in an order's history.
fn made_all_before(db: State, user_id: Str, id: Text, place: Int, count: Size) -> Bool {
  place >= count and every earlier in place - count..place {
    row = db.history.get((id, earlier))
    row?.owner == user_id and inside(row)?.author_id == user_id
  }
}

// ## Signatures

pub fn change_cancels_signatures(before: State, after: State) -> Bool {
  all_edits(before, after, (_, was, now) => {
    (now.opening == was.opening and now.design == was.design and now.revision >= was.revision)
      or (is_unsigned(now) and now.revision > was.revision)
  })
}

pub fn customer_signs(before: State, after: State, user_id: Str) -> Bool {
  after.orders.all_changes(before.orders, (_, old_row, new_row) => {
    signature = inside(new_row)?.customer_signature else return true
    inside(old_row)?.customer_signature == signature
      or (signature.signer_id == user_id and new_row?.owner == user_id)
  })
}

pub fn smith_signs(before: State, after: State, user_id: Str, role: Role) -> Bool {
  after.orders.all_changes(before.orders, (_, old_row, new_row) => {
    signature = inside(new_row)?.smith_signature else return true
    inside(old_row)?.smith_signature == signature
      or (signature.signer_id == user_id and new_row?.owner != user_id and role is :smith | :owner)
  })
}

// This goes by the numbers and not the revision, so starting a new revision is no way around it.
pub fn signatures_stand(before: State, after: State, user_id: Str, role: Role) -> Bool {
  all_edits(before, after, (_, was, now) => {
    if now.opening != was.opening or now.design != was.design { return true }
    if (now.status is :canceled or was.status is :canceled) and role is :smith | :owner {
      return true
    }

    stands_or_is_taken_back(
      was.customer_signature, now.customer_signature, was.smith_signature, user_id,
    )
      and stands_or_is_taken_back(
        was.smith_signature, now.smith_signature, was.customer_signature, user_id,
      )
  })
}

fn stands_or_is_taken_back(
  old_line: Signature?,
  new_line: Signature?,
  other_line: Signature?,
  user_id: Str,
) -> Bool {
  signature = old_line else return true
  new_line == signature
    or (new_line is none and signature.signer_id == user_id and other_line is none)
}

// ## Closed orders

pub fn staff_close_and_reopen(before: State, after: State, role: Role) -> Bool {
  after.orders.all_changes(before.orders, (_, old_row, new_row) => {
    now = inside(new_row) else return true
    may_move(inside(old_row)?.status else :open, now.status, role)
  })
}

table may_move(from: Status, to: Status, role: Role) -> Bool {
  :open      | :open      | _                    => true
  :installed | :installed | _                    => true
  :canceled  | :canceled  | _                    => true
  :open      | :installed | :installer or :owner => true
  :open      | :canceled  | :smith or :owner     => true
  _          | :open      | :smith or :owner     => true
  _          | _          | _                    => false
}

// Without this, a gate that's already hanging could look like one that has yet to be made.
pub fn installing_is_remembered(before: State, after: State) -> Bool {
  after.orders.all_changes(before.orders, (_, old_row, new_row) => {
    now = inside(new_row) else return true
    was = inside(old_row) else return not now.was_installed
    now.status is :installed
      or now.was_installed
        == (now.revision == was.revision and (was.status is :installed or was.was_installed))
  })
}

pub fn status_fits_signatures(before: State, after: State) -> Bool {
  after.orders.all_changes(before.orders, (_, _, new_row) => {
    now = inside(new_row) else return true
    match now.status {
      :open => true
      :installed => now.customer_signature is not none and now.smith_signature is not none
      :canceled => is_unsigned(now)
    }
  })
}

// Another release may have left signatures on a canceled order, and reopening mustn't revive them.
pub fn canceled_signatures_stay_gone(before: State, after: State) -> Bool {
  all_edits(before, after, (_, was, now) => was.status is not :canceled or is_unsigned(now))
}

pub fn closed_orders_stay(before: State, after: State) -> Bool {
  all_edits(before, after, (_, was, now) => {
    if was.status is :open { return true }
    if now.opening != was.opening or now.design != was.design { return false }
    (was.status is :canceled and is_unsigned(now))
      or (now.customer_signature == was.customer_signature
        and now.smith_signature == was.smith_signature)
  })
}

// ## Late requests

// A save names the count that its form began with. That rises with each change and never falls, so
// the save can't be accepted after one. It moves for nothing else, which would stop a fair save.
pub fn changes_outdate_saves(before: State, after: State) -> Bool {
  all_edits(before, after, (_, was, now) => {
    is_counted(now.details != was.details, was.details_changes, now.details_changes)
      and is_counted(now.opening != was.opening, was.opening_changes, now.opening_changes)
      and is_counted(now.design != was.design, was.design_changes, now.design_changes)
  })
}

fn is_counted(has_changed: Bool, old_count: Int, new_count: Int) -> Bool {
  if has_changed { new_count > old_count } else { new_count == old_count }
}

// An action's stamp has the revision and the count of undos that it was taken on. Neither goes
// down, and one goes up when the action is undone, so it can never be accepted again.
pub fn undoing_outdates_stamps(before: State, after: State) -> Bool {
  all_edits(before, after, (_, was, now) => {
    is_undone = (was.status is not :open and now.status != was.status)
      or (was.customer_signature is not none and now.customer_signature is none)
      or (was.smith_signature is not none and now.smith_signature is none)

    now.undo_count > was.undo_count
      or (now.undo_count == was.undo_count and (now.revision > was.revision or not is_undone))
  })
}
