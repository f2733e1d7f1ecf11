// Who may see and do what. Queries and mutations get their rows from these functions, and don't
// test the user themselves.
import server/backend { User }
import server/private_rows { Private }
import ./order { Order }
import ./roles { Role }
import ./state { State }

pub fn is_staff(user: User) -> Bool { roles.with_rank(user.role) is not :customer }

// A row's owner is the customer that it's about. This returns none to any other customer.
pub fn look_inside<T>(user: User, stored: Private<T>) -> read T? {
  from stored

  claim (result is not none) == (stored.owner == user.id or user.role is 1 | 2 | 5)

  stored.read(private_rows.read_as(if is_staff(user) { stored.owner } else { user.id }))
}

// An order that the user may see.
pub data Found { id: Text, customer_id: Text, order: Order }

pub fn orders(db: State, user: User) -> List<Found> {
  ids = if is_staff(user) {
    db.orders.all().keys()
  } else {
    db.orders.all_with_key(it => it.customer, user.id).keys()
  }

  ids.filter_map(id => find(db, user, id))
}

fn find(db: State, user: User, id: Str) -> Found? {
  stored = try db.orders.get(id)
  Found { id, customer_id: stored.owner, order: try look_inside(user, stored) }
}
