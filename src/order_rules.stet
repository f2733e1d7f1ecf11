// The rules about how an order may change. `State.rules` holds every change to them, and so they
// don't share any code with the mutations that they judge.
import server/private_rows { Private }
import ./order { Order }
import ./roles { Role }
import ./state { State }

// Only the rules may call this, as main.stet claims. It gives none for a row that isn't there.
pub fn inside(row: Private<Order>?) -> Order? {
  stored = try row
  copy try stored.read(private_rows.read_as(stored.owner))
}

pub fn keeps_its_customer(before: State, after: State) -> Bool {
  after.orders.all_changes(before.orders, (_, was, now) => was is none or now?.owner == was?.owner)
}

pub fn installer_measures(before: State, after: State, role: Role) -> Bool {
  role is :installer | :owner or after.orders.all_changes(before.orders, (_, was, now) => {
    inside(now)?.opening == inside(was)?.opening
  })
}

pub fn smith_designs(before: State, after: State, role: Role) -> Bool {
  role is :smith | :owner or after.orders.all_changes(before.orders, (_, was, now) => {
    inside(now)?.design == inside(was)?.design
  })
}
