// Who may see and do what. Queries and mutations get their rows from these functions, and don't
// test the user themselves.
import calls { CallError }
import server/backend { User }
import server/private_rows { Private }
import ./order { Order }
import ./roles { Role }
import ./state { State }

pub fn is_staff(user: User) -> Bool { roles.with_rank(user.role) is not :customer }

// A row's owner is the customer that it's about. This returns none to any other customer.
pub fn look_inside<T>(user: User, stored: Private<T>) -> read T? {
  from stored

  claim (result is not none) == (stored.owner == user.id or user.role is 1 | 2 | 5)

  stored.read(private_rows.read_as(if is_staff(user) { stored.owner } else { user.id }))
}

// An order that the user may see.
pub data Found { id: Text, customer_id: Text, order: Order }

pub fn orders(db: State, user: User) -> List<Found> {
  ids = if is_staff(user) {
    db.orders.all().keys()
  } else {
    db.orders.all_with_key(it => it.customer, user.id).keys()
  }

  ids.filter_map(id => find(db, user, id))
}

fn find(db: State, user: User, id: Str) -> Found? {
  stored = try db.orders.get(id)
  Found { id, customer_id: stored.owner, order: try look_inside(user, stored) }
}

// Someone else's order gets the same answer as one that doesn't exist.
pub fn order(db: State, user: User, id: Str) -> Found {
  claim if succeeds { result.customer_id == user.id or user.role is 1 | 2 | 5 }

  find(db, user, id) else fail calls.not_found("There's no such order.")
}

// Returns the order if `user` may do `action` to it now. Otherwise the page shows why they may not.
pub fn order_to_change(db: State, user: User, id: Str, action: Action) -> Found {
  found = order(db, user, id)
  if refusal(user, found, action) is some(error) { fail error }
  found
}

pub fn Found.save(self, edit db: State) { db.orders.put(@id, Private(@customer_id, @order)) }

// ## What each person may do

pub type Action = measure | design

// The page offers just these.
pub fn allowed(user: User, found: Found) -> List<Action> {
  Action.all.filter(action => refusal(user, found, action) is none)
}

fn refusal(user: User, found: Found, action: Action) -> CallError? {
  if role_refusal(action, roles.with_rank(user.role)) is some(error) { return error }
  if action is :design and found.order.opening is none {
    return calls.invalid("The opening has to be measured first.")
  }

  none
}

table role_refusal(action: Action, role: Role) -> CallError? {
  :measure | :installer or :owner => none
  :measure | _                    => calls.forbidden("Only an installer can enter the measurements.")
  :design  | :smith or :owner     => none
  :design  | _                    => calls.forbidden("Only a smith can choose the design.")
}
