import calls { Seen }
import server/access_test { Customer }
import server/scenarios { TestClient, anonymous }
import server/two_worlds
import ../share/design_entry { DesignEntry }
import ../share/gate { Opening, one_rise, plain_bars, sloping }
import ./account { joined, signed_in }
import ./late_requests { Counted, Stamp }
import ./main { play }
import ./intake
import ./order { Details }
import ./people { as_of, invited }
import ./shop { Shop, driveway }
import ./gates
import ./signing
import ./closing
import ./order_book

// This fails if a user can see or change what's another's, or use what's only for staff. It finds
// each export by itself.
test "each route keeps users apart" with scenarios {
  set_time_limit(5m)
  access_test.run(play, set_up_users, [
    :shared("/_calls/account/join"),
    :shared("/_calls/reset/*"),
  ])
}

// The test above lets a `:shared` route send anything. This one plays a scene twice, changing only
// a secret, and fails if any route then sends an outsider something different.
test "a customer can't tell that another has ordered a gate" with scenarios {
  set_time_limit(5m)
  two_worlds.run(play, worlds => {
    (Shop { customer, owner, id, .. }, diego) = (shop.with_plain_bars(), joined("diego"))
    close_and_reopen_an_order(customer, owner, driveway)
    _ = worlds.secretly(
      owner: diego,
      outsiders: [customer, anonymous()],
      () => diego.post_call(Server.intake.request(driveway)),
    )

    _ = customer.send(Server.intake.request(driveway))
    try_order_calls(customer, id)
  })
}

test "a stranger who knows an order's id can't tell whether it has changed" with scenarios {
  set_time_limit(5m)
  two_worlds.run(play, worlds => {
    (Shop { installer, id, .. }, diego) = (shop.with_plain_bars_signed(), joined("diego"))
    steeper = shop.measuring(shop.look(installer, id), Opening { ..sloping, rises: one_rise(200) })
    _ = worlds.secretly(
      owner: installer,
      outsiders: [diego, anonymous()],
      () => installer.post_call(steeper),
    )

    try_order_calls(diego, id)
  })
}

test "only staff can tell what a member's email address is" with scenarios {
  set_time_limit(5m)
  two_worlds.run(play, worlds => {
    (admin, (bo, _)) = (signed_in("admin"), invited("bo"))
    _ = worlds.secretly_either(
      owner: admin,
      outsiders: [bo, anonymous()],
      () => admin.post_call(
        Server.people.invite(as_of(admin), "Ann", "ann@example.com", :customer)
      ),
      () => admin.post_call(
        Server.people.invite(as_of(admin), "Ann", "amy@example.com", :customer)
      ),
    )

    try_order_calls(bo, "2222-2222")
  })
}

// List what a lower role may use after `except`, so that a route that's added later is refused too.
const only_for_owners = """
  /_calls/people/* except /_calls/people/list /_calls/people/invite /_calls/people/withdraw
  /_calls/people/set_disabled /_calls/people/decision_count
  """

// This is called for each of two users, on one server. If the test can't make an export work, it
// prints a line to add here, and a release waits for that.
fn set_up_users(name: Str) -> Customer {
  (user, signed_out, admin) = (joined(name), joined("old-{name}"), signed_in("admin"))
  expect signed_out.post("/_calls/sign_out", "").status() == 204
  ((installer, _), (leaver, leaver_id)) =
    (invited("installer-{name}", :installer), invited("left-{name}", :installer))
  details = Details { title: name, address: name, phone: name }
  id = user.send(Server.intake.request(details))
  shop.measure(installer, id, sloping)
  _ = installer.send(Server.order_book.get_to_change(id, :measure))
  shop.design(admin, id, plain_bars)
  _ = user.send(Server.order_book.get_to_change(id, :correct))
  _ = admin.send(Server.order_book.get_to_change(id, :design))
  shop.sign(user, id, :customer)
  user.send(Server.signing.take_back(shop.stamp(user, id), :customer))
  shop.sign(admin, id, :smith)
  admin.send(Server.signing.take_back(shop.stamp(admin, id), :smith))
  close_and_reopen_an_order(user, admin, details)
  Customer {
    people: [user],
    staff: [copy admin, copy installer],  // They may see every user's data.
    staff_only: [
      "/_calls/people/*", "/_calls/gates/*", "/_calls/closing/*", "/_calls/intake/open_for",
    ],
    refused: [
      (signed_out, "/_calls/account/me"),
      (installer, only_for_owners),
      (installer, "/_calls/gates/design /_calls/closing/cancel /_calls/closing/reopen"),
    ],
    leavers: [(leaver, admin.new_call(Server.people.set_disabled(as_of(admin), leaver_id, true)))],
  }
}

// These tests can't make up a stamp that works, so this gives them calls to copy.
fn close_and_reopen_an_order(customer: TestClient, owner: TestClient, details: Details) {
  id = customer.send(Server.intake.request(details))
  shop.measure(owner, id, sloping)
  shop.design(owner, id, plain_bars)
  shop.measure(owner, id, Opening { ..sloping, width: 3_300 })
  shop.go_back(owner, id, shop.first_design)
  shop.sign(customer, id, :customer)
  shop.sign(owner, id, :smith)
  owner.send(Server.closing.mark_installed(shop.stamp(owner, id)))
  owner.send(Server.closing.reopen(shop.stamp(owner, id)))
  owner.send(Server.closing.cancel(shop.stamp(owner, id)))
  owner.send(Server.closing.reopen(shop.stamp(owner, id)))
}

// two_worlds can't make up the arguments of these calls by itself.
fn try_order_calls(outsider: TestClient, id: Str) {
  measured = shop.change_of(Counted<Opening?> { content: none, changes: 0 }, some(sloping))
  designed = shop.change_of(
    Counted<DesignEntry?> { content: none, changes: 0 },
    some(DesignEntry.of(plain_bars)),
  )
  _ = outsider.post_call(Server.gates.measure(id, measured))
  _ = outsider.post_call(Server.gates.design(id, designed))
  _ = outsider.post_call(Server.intake.open_for(driveway, "someone"))
  seen = Seen.of(Stamp { id, revision: 2, undo_count: 0 })
  _ = outsider.post_call(Server.gates.go_back(seen, shop.first_design))
  _ = outsider.post_call(Server.signing.sign(seen, :customer))
  _ = outsider.post_call(Server.signing.take_back(seen, :customer))
  _ = outsider.post_call(Server.closing.mark_installed(seen))
  _ = outsider.post_call(Server.closing.cancel(seen))
  _ = outsider.post_call(Server.closing.reopen(seen))
}
