// Who may see and do what. Queries and mutations get their rows from these functions, and don't
// test the user themselves.
import calls { CallError, Seen }
import server/backend { Staff, Tx, User }
import server/members { Member }
import server/private_rows { Private }
import ./history { Entry }
import ./late_requests { Stamp }
import ./order { Order }
import ./roles
import ./state { State }
import ./workflow { Action }

pub fn is_staff(user: User) -> Bool { roles.with_rank(user.role) is not :customer }
pub fn installs(user: User) -> Bool { roles.with_rank(user.role) is :installer | :owner }
pub fn forges(user: User) -> Bool { roles.with_rank(user.role) is :smith | :owner }

// A row's owner is the customer that it's about. This returns none to any other customer.
pub fn look_inside<T>(user: User, stored: Private<T>) -> read T? {
  from stored

  // The staff's ranks are written out, so that the claim doesn't rest on `is_staff`.
  claim (result is not none) == (stored.owner == user.id or user.role is 1 | 2 | 5)

  stored.read(private_rows.read_as(if is_staff(user) { stored.owner } else { user.id }))
}

pub spec fn may_see(db: State, user: User, id: Text) -> Bool {
  db.orders.row(id) is some(stored) and (stored.owner == user.id or user.role is 1 | 2 | 5)
}

// An order that the user may see.
pub data Found { id: Text, customer_id: Text, order: Order }

pub fn orders(db: State, user: User) -> List<Found> {
  claim if succeeds {
    every found in result { may_see(db, user, found.id) }
  }

  claim if succeeds {
    every found in result { identical(db.saved_order(found.id), some(found.order)) }
  }

  claim if succeeds {
    every id: Text {
      if may_see(db, user, id) {
        any found in result { found.id == id }
      }
    }
  }

  ids = if is_staff(user) {
    db.orders.all().keys()
  } else {
    db.orders.all_with_key(it => it.customer, user.id).keys()
  }

  ids.filter_map(id => find(db, user, id))
}

fn find(db: State, user: User, id: Str) -> Found? {
  stored = try db.orders.get(id)
  Found { id, customer_id: stored.owner, order: try look_inside(user, stored) }
}

// Someone else's order gets the same answer as one that doesn't exist.
pub fn order(db: State, user: User, id: Str) -> Found {
  claim if succeeds { result.customer_id == user.id or user.role is 1 | 2 | 5 }

  find(db, user, id) else fail calls.not_found("There's no such order.")
}

// Returns the order if `user` may do `action` to it now. Otherwise the page shows why they may not.
pub fn order_to_change(db: State, user: User, id: Str, action: Action) -> Found {
  found = order(db, user, id)
  permit(user, found, action)
  found
}

// The same, for an action that's refused if the numbers have changed, or another action has been
// undone, since the user saw the order.
pub fn order_as_seen(db: State, user: User, seen: Seen<Stamp>, action: Action) -> Found {
  claim if succeeds {
    result.id == seen.value.id
      and result.order.revision == seen.value.revision
      and result.order.undo_count == seen.value.undo_count
  }

  found = order(db, user, seen.value.id)
  late_requests.check_stamp(seen, found.id, found.order)
  permit(user, found, action)
  found
}

pub fn entries(db: State, user: User, found: Found) -> List<Entry> {
  db.history.all().under(found.id).values().filter_map(stored => copy try look_inside(user, stored))
}

pub fn entry(db: State, user: User, id: Text, place: Int) -> Entry? {
  stored = try db.history.get((id, place))
  copy try look_inside(user, stored)
}

// ## What each person may do

pub fn permit(user: User, found: Found, action: Action) {
  if refusal(user, found, action) is some(error) { fail error }
}

// The page offers just these.
pub fn allowed(user: User, found: Found) -> List<Action> {
  workflow.actions.filter(action => may(user, found, action))
}

pub fn may(user: User, found: Found, action: Action) -> Bool {
  refusal(user, found, action) is none
}

fn refusal(user: User, found: Found, action: Action) -> CallError? {
  if person_refusal(user, found, action) is some(error) { return error }
  workflow.refusal(found.order, action)
}

fn person_refusal(user: User, found: Found, action: Action) -> CallError? {
  is_customer = user.id == found.customer_id
  match action {
    :correct => none
    :change_address => unless(
      is_staff(user) or found.order.opening is none,
      calls.forbidden(
        "Nothing was saved. The opening has been measured, so only the shop can change the address. Write to the shop to change it."
      ),
    )
    :measure =>
      unless(installs(user), calls.forbidden("Only an installer can enter the measurements."))
    :design => unless(forges(user), calls.forbidden("Only a smith can choose the design."))
    :go_back =>
      unless(is_staff(user), calls.forbidden("Only the shop can go back to an earlier version."))
    :sign(:customer) => unless(is_customer, calls.forbidden("Only the customer can sign there."))
    :sign(:smith) if forges(user) and is_customer =>
      calls.forbidden("This is your own gate, so another smith has to sign it.")
    :sign(:smith) => unless(forges(user), calls.forbidden("Only a smith can sign there."))
    :take_back(party) => unless(
      found.order.signature(party)?.signer_id == user.id,
      calls.forbidden("You have no signature there to take back."),
    )
    :mark_installed =>
      unless(installs(user), calls.forbidden("Only an installer can mark a gate as installed."))
    :cancel | :reopen =>
      unless(forges(user), calls.forbidden("Only a smith can cancel or reopen an order."))
  }
}

fn unless(is_allowed: Bool, take error: CallError) -> CallError? {
  if is_allowed { none } else { error }
}

// ## Accounts

// Nobody may change their own, so an owner is always left.
pub fn may_change_account(staff: Staff, member: Member) -> Bool {
  member.id != staff.id
    and (roles.with_rank(staff.role) is :owner or roles.with_rank(member.role) is :customer)
}

// The library only compares ranks, and a smith's is above an installer's. The caller refuses an id
// that's nobody's.
pub fn permit_account_change(staff: Staff, tx: Tx, id: Str) {
  if tx.members.get(id) is some(member) and not may_change_account(staff, member) {
    fail calls.forbidden("Only an owner can change a staff account, and not their own.")
  }
}
