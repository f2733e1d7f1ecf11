// These tests break each rule in `State.rules` on purpose. The mutations never do, so nothing else
// would notice if a rule were weakened or removed.
import ../share/gate { Design, Gate, Opening, one_rise, plain_bars, sloping }
import ./history { Event }
import ./order { Details, Signature }
import ./shop { driveway }

const new_order = Order { details: driveway, opened_at: Moment.epoch() }

// Returns whether the rules let `user_id` make this edit to `before`.
fn rules_allow(before: State, user_id: Str, role: Role, make_edit: fn(edit State)) -> Bool {
  var after = copy before, tx = saved_state.fake_tx(user_id, Moment.epoch(), role.rank())
  make_edit(edit after)
  saved_state.run_rules(before, after, edit tx)
  tx.broken_rule is none  // It's an Error, whose text() is the rule's message, or else its name.
}

// A State that has only this order of Carla's, with no history.
fn with_order(saved: Order) -> State {
  var state = State {}
  state.orders.insert("1", Private("carla", saved))
  state
}

// Asks `rules_allow` about a State in which Carla has just opened an order.
fn is_allowed(user_id: Str, role: Role = :customer, make_edit: fn(edit State)) -> Bool {
  var before = with_order(new_order)
  add_entry(edit before, "1")
  rules_allow(before, user_id, role, make_edit)
}

fn add_entry(
  edit current: State,
  id: Str,
  author_id: Str = "carla",
  customer_id: Str = "carla",
  event: Event = :opened,
) {
  entry = Entry { author_id, author: "", at: Moment.epoch(), event }
  current.history.insert((id, current.history.count_under(id)), Private(customer_id, entry))
}

test "only staff can set someone else's name" {
  expect is_allowed("ann", current => current.names.put("ann", "Ann"))
  expect not is_allowed("bo", current => current.names.put("ann", "Ann"))
  expect is_allowed("bo", :installer, current => current.names.put("ann", "Ann"))
}

test "a decision about someone is only ever replaced by a newer one" {
  var before = State { decision_count: 5 }
  before.last_decisions.put("bo@example.com", 3)
  (number, count): (Int?, Int) = (each(none, 2, 3, 5, 6), each(4, 5, 6))
  is_kept = rules_allow(before, "olga", :owner, current => {
    current.last_decisions.remove("bo@example.com")
    if number is some(last) { current.last_decisions.put("bo@example.com", last) }
    current.decision_count = count
  })

  expect is_kept == ((number, count) is (some(3), 5 | 6) | (some(6), 6))
}

test "an order is never deleted or handed to someone else" {
  expect not is_allowed("carla", current => {
    current.orders.remove("1")
    if each(true, false) { current.orders.put("1", Private("diego", new_order)) }
    add_entry(edit current, "1")
  })
}

test "the history is never rewritten, and each change to an order adds to it" {
  expect is_allowed("carla", current => add_entry(edit current, "1"))
  expect not is_allowed("carla", current => current.history.remove(("1", 0)))
  expect not is_allowed("carla", current => current.orders.put("2", Private("carla", new_order)))
}

test "a history's entry names whoever made it, and is kept for that order's customer" {
  expect is_allowed("olga", :owner, current => add_entry(edit current, "1", author_id: "olga"))
  expect not is_allowed("olga", :owner, current => add_entry(edit current, "1", author_id: "carla"))
  expect not is_allowed("carla", current => add_entry(edit current, "2"))
  expect not is_allowed("diego", current => {
    add_entry(edit current, "1", author_id: "diego", customer_id: "diego")
  })
}

// Returns whether the rules let someone change Carla's order from `was` to `now`. By default the
// change counts an undo, and counts and records what changed, so that the rules about those don't
// refuse it.
fn may_change(user_id: Str, role: Role, was: Order, now: Order, undos: Int = 1) -> Bool {
  may_save(user_id, role, was, Order {
    ..with_counts(was, now),
    undo_count: was.undo_count + undos,
  })
}

fn with_counts(was: Order, now: Order) -> Order {
  Order {
    ..now,
    details_changes: was.details_changes + if now.details == was.details { 0 } else { 1 },
    opening_changes: was.opening_changes + if now.opening == was.opening { 0 } else { 1 },
    design_changes: was.design_changes + if now.design == was.design { 0 } else { 1 },
  }
}

fn may_save(user_id: Str, role: Role, was: Order, now: Order) -> Bool {
  rules_allow(with_order(was), user_id, role, current => {
    current.orders.put("1", Private("carla", now))
    add_entry(edit current, "1", author_id: user_id, event: event_for(was, now))
  })
}

fn event_for(was: Order, now: Order) -> Event {
  if now.opening is some(opening) and was.opening != opening {
    return :measured(was.opening, opening)
  }

  if now.design is some(chosen) and was.design != chosen { return :designed(was.design, chosen) }
  :changed_details(was.details, now.details)
}

const measured = Order { ..new_order, opening: sloping, revision: 1 }
const designed = Order { ..measured, design: plain_bars, revision: 2 }

test "only an installer or an owner changes the measurements" {
  expect Role.all.filter(role => may_change("carla", role, new_order, measured))
    == [Role.installer, Role.owner]
}

test "only a smith or an owner changes the design" {
  expect Role.all.filter(role => may_change("carla", role, measured, designed))
    == [Role.smith, Role.owner]
}

const elsewhere = Details { ..driveway, address: "Juárez 80" }

test "only staff change the address of an order that has been measured" {
  was = each(new_order, measured, designed, approved)
  expect roles_that_may_change(was, Order { ..was, details: elsewhere })
    == Role.all.filter(role => role is not :customer or was == new_order)

  renamed = Details { ..driveway, title: "Patio", phone: "555 0100" }
  expect may_change("carla", :customer, was, Order { ..was, details: renamed })
}

test "a change to an order's details puts the old and the new ones in its history" {
  truth = Event.changed_details(driveway, elsewhere)
  event = each(truth, Event.corrected, Event.changed_details(elsewhere, driveway))
  is_kept = is_allowed("carla", current => {
    current.orders.put("1", Private("carla", Order {
      ..new_order,
      details: elsewhere,
      details_changes: 1,
    }))

    add_entry(edit current, "1", event: event)
  })

  expect is_kept == (event == truth)
}

test "a history has the old and the new numbers of each change to its gate, and of no other" {
  (wider, lower) = (Opening { ..sloping, width: 3_300 }, Design { ..plain_bars, height: 900 })
  first = Gate { opening: sloping, design: plain_bars }
  both = Gate { opening: wider, design: lower }
  truths: List<(Gate, Event)> = [
    (first, :wrote("Hola")),
    (Gate { ..first, opening: wider }, :measured(sloping, wider)),
    (Gate { ..first, design: lower }, :designed(plain_bars, lower)),
    (both, :went_back(first, both)),
  ]
  lies: List<Event> = [:measured(none, wider), :designed(none, lower), :went_back(both, both)]
  (now, truth) = each(truths)
  event = each(truths.map(it => it.1) + lies)

  revised = Order { ..designed, revision: 3, opening: now.opening, design: now.design }
  is_kept = rules_allow(with_order(designed), "olga", :owner, current => {
    current.orders.put("1", Private("carla", with_counts(designed, revised)))
    add_entry(edit current, "1", author_id: "olga", event: event)
  })

  expect is_kept == (event == truth)
}

fn signed_by(signer_id: Str) -> Signature { Signature { signer_id, name: "", at: Moment.epoch() } }

const approved = Order {
  ..designed,
  customer_signature: signed_by("carla"),
  smith_signature: signed_by("sergio"),
}

const installed = Order { ..approved, status: :installed }
const reopened = Order { ..approved, was_installed: true }
const canceled = Order { ..designed, status: :canceled, revision: 3 }

test "a change to the measurements or the design cancels both signatures, in a new revision" {
  changed = each(
    Order { ..designed, revision: 3, opening: Opening { ..sloping, rises: one_rise(0) } },
    Order { ..designed, revision: 3, design: Design { ..plain_bars, height: 900 } },
  )

  expect may_change("olga", :owner, approved, changed)
  expect not may_change(
    "olga",
    :owner,
    approved,
    each(
      Order { ..changed, customer_signature: signed_by("carla") },
      Order { ..changed, smith_signature: signed_by("sergio") },
      Order { ..changed, revision: 2 },
      Order { ..designed, revision: 1 },
    ),
  )
}

test "only the order's customer signs as its customer" {
  by_carla = Order { ..designed, customer_signature: signed_by("carla") }
  by_olga = Order { ..designed, customer_signature: signed_by("olga") }
  expect may_change("carla", :customer, designed, by_carla)
  expect not may_change("olga", :owner, designed, by_carla)
  expect not may_change(each("olga", "carla"), :owner, designed, by_olga)
}

test "only a smith who isn't the customer signs as the smith" {
  by_sergio = Order { ..designed, smith_signature: signed_by("sergio") }
  by_carla = Order { ..designed, smith_signature: signed_by("carla") }
  expect Role.all.filter(role => may_change("sergio", role, designed, by_sergio))
    == [Role.smith, Role.owner]
  expect not may_change("olga", :owner, designed, by_sergio)
  expect not may_change("carla", :smith, designed, by_carla)
}

test "only its signer takes a signature back, and only until the other has signed" {
  by_carla = Order { ..approved, smith_signature: none }
  by_sergio = Order { ..approved, customer_signature: none }
  expect may_change("carla", :customer, by_carla, designed)
  expect may_change("sergio", :smith, by_sergio, designed)
  expect not may_change("olga", :owner, each(by_carla, by_sergio), designed)
  expect not may_change("carla", :customer, by_sergio, designed)
  expect not may_change("carla", :customer, approved, by_sergio)
  expect not may_change("sergio", :smith, approved, by_carla)
}

test "a signature isn't lost to another smith's, or to a new revision of the same numbers" {
  signed_over = Order { ..approved, smith_signature: signed_by("olga") }
  expect not may_change("olga", :owner, approved, each(signed_over, Order {
    ..designed,
    revision: 3,
  }))
}

test "taking back and reopening are counted, and the count never goes down" {
  (user_id, was, now) = each(
    ("carla", Order { ..approved, smith_signature: none }, designed),
    ("sergio", Order { ..approved, customer_signature: none }, designed),
    ("sergio", installed, reopened),
    ("sergio", canceled, Order { ..canceled, status: :open }),
  )

  expect may_change(user_id, :smith, was, now)
  expect not may_change(user_id, :smith, was, now, undos: 0)
  expect not may_change(user_id, :smith, was, was, undos: -1)
}

test "changing the details, the measurements or the design outdates just that part's saves" {
  (now, counts) = each(
    (designed, (0, 0, 0)),
    (Order { ..designed, details: elsewhere }, (1, 0, 0)),
    (Order { ..designed, revision: 3, opening: Opening { ..sloping, width: 3_300 } }, (0, 1, 0)),
    (Order { ..designed, revision: 3, design: Design { ..plain_bars, height: 900 } }, (0, 0, 1)),
  )

  (details_changes, opening_changes, design_changes) = (each(-1..2), each(-1..2), each(-1..2))
  saved = Order { ..now, details_changes, opening_changes, design_changes }
  expect may_save("olga", :owner, designed, saved)
    == ((details_changes, opening_changes, design_changes) == counts)
}

fn roles_that_may_change(was: Order, now: Order) -> List<Role> {
  Role.all.filter(role => may_change("carla", role, was, now))
}

test "only an installer or an owner installs, and only a smith or an owner cancels or reopens" {
  expect roles_that_may_change(approved, installed) == [Role.installer, Role.owner]
  expect roles_that_may_change(each(designed, approved), canceled) == [Role.smith, Role.owner]
  expect roles_that_may_change(installed, reopened) == [Role.smith, Role.owner]
  expect roles_that_may_change(canceled, Order { ..canceled, status: :open })
    == [Role.smith, Role.owner]
  expect roles_that_may_change(installed, canceled).is_empty()
}

test "a revision is remembered as installed if it ever was, and only then" {
  redesigned = Order { ..designed, revision: 3, design: Design { ..plain_bars, height: 900 } }
  (was, now) = each(
    (installed, reopened),
    (reopened, reopened),
    (reopened, redesigned),
    (reopened, canceled),
    (approved, approved),
  )

  expect may_change("olga", :owner, was, now)
  expect not may_change("olga", :owner, was, Order { ..now, was_installed: not now.was_installed })
}

// Each of these changes is allowed to an open order, so no other rule is what refuses it.
test "a closed order's gate and signatures stay as they are" {
  redesigned = Order { ..designed, revision: 4, design: Design { ..plain_bars, height: 900 } }
  remeasured = Order { ..designed, revision: 4, opening: Opening { ..sloping, rises: one_rise(0) } }
  signed = Order { ..designed, revision: 3, smith_signature: signed_by("olga") }
  (closed, changed) = each(
    (installed, redesigned),
    (installed, remeasured),
    (canceled, redesigned),
    (canceled, Order { ..redesigned, status: :canceled }),
    (canceled, signed),
  )

  expect may_change("olga", :owner, Order { ..closed, status: :open }, changed)
  expect not may_change("olga", :owner, closed, changed)
}

test "a canceled order is reopened with no signatures, whatever was saved" {
  half_signed = Order { ..approved, smith_signature: none }
  was = Order { ..each(designed, half_signed, approved), status: :canceled }
  expect roles_that_may_change(was, designed) == [Role.smith, Role.owner]
  expect roles_that_may_change(was, each(half_signed, approved)).is_empty()
}

test "a customer changes only their own orders" {
  var renamed = copy new_order
  renamed.details.title = "Patio"
  expect may_change("carla", :customer, new_order, renamed)
  expect may_change("ivan", :installer, new_order, renamed)
  expect not may_change("diego", :customer, new_order, renamed)
  expect not is_allowed("diego", current => add_entry(edit current, "1", author_id: "diego"))
}

test "a canceled order has no signatures, and an installed one has both" {
  half_signed = each(
    Order { ..approved, smith_signature: none },
    Order { ..approved, customer_signature: none },
  )
  was = each(designed, half_signed, approved)
  expect may_change("olga", :owner, was, Order { ..was, status: :canceled }) == (was == designed)
  expect may_change("olga", :owner, was, Order { ..was, status: :installed }) == (was == approved)
}

test "after 100 entries in a row, a customer adds another only to take their signature back" {
  (in_a_row, role, takes_back) = (each(99, 100), each(Role.customer, Role.smith), each(true, false))
  var before = with_order(Order { ..approved, smith_signature: none })
  if each(true, false) { add_entry(edit before, "1", author_id: "sergio") }
  for _ in 0..in_a_row { add_entry(edit before, "1") }

  is_kept = rules_allow(before, "carla", role, current => {
    add_entry(edit current, "1")
    if takes_back {
      current.orders.put("1", Private("carla", Order { ..designed, undo_count: 1 }))
    }
  })

  expect is_kept == (in_a_row < 100 or role is :smith or takes_back)
}
