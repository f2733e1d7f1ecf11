import tasks
import test_tabs { css }
import server/scenarios { anonymous, kill, start }
import ../share/gate { Opening, sloping }
import ../share/hanging { Rises }
import ./account { joined, signed_in }
import ./main { play }
import ./order_book
import ./people { as_of, invited }
import ./shop { Shop, driveway }

test "an order is opened once, even if it's sent again after the server is killed" with scenarios {
  play(() => {
    carla = joined("carla")
    same_call = carla.with_header("idempotency-key", "k1")
    id = same_call.send(Server.intake.request(driveway))
    kill()
    start([])
    expect same_call.send(Server.intake.request(driveway)) == id
    expect carla.send(Server.order_book.list()).map(it => it.id) == [id]
    expect anonymous().send(Server.order_book.list()) fails e and e.kind is :signed_out
  })
}

test "a customer's gates are listed newest first, without anyone else's" with scenarios, test_tabs {
  play(() => {
    (carla, diego) = (joined("carla"), joined("diego"))
    _ = carla.send(Server.intake.request(driveway))
    _ = diego.send(Server.intake.request(Details { ..driveway, title: "Garage" }))
    _ = carla.send(Server.intake.request(Details { ..driveway, title: "Patio" }))
    expect carla.open_tab("/").texts(css("li h2")) == ["Patio", "Driveway"]
  })
}

test "only staff open an order for someone else, who has to have a working account" with scenarios {
  play(() => {
    ((carla, carla_id), (ivan, _)) = (invited("carla"), invited("ivan", :installer))
    for_carla = Server.intake.open_for(driveway, carla_id)
    expect joined("diego").send(for_carla) fails e and e.kind is :forbidden
    id = ivan.send(for_carla)
    expect carla.send(Server.order_book.list()).map(it => it.id) == [id]

    _ = ivan.send(Server.people.set_disabled(as_of(ivan), carla_id, true))
    expect ivan.send(for_carla) fails e and e.message.contains("disabled or removed")
    expect ivan.send(Server.intake.open_for(driveway, "nobody")) fails e and e.kind is :invalid
  })
}

test "an invitation isn't withdrawn from someone who has an order" with scenarios {
  play(() => {
    owner = signed_in("admin")
    carla_id =
      owner.send(Server.people.invite(as_of(owner), "carla", "carla@example.com", :customer))
    _ = owner.send(Server.intake.open_for(driveway, carla_id))
    expect owner.send(Server.people.withdraw(as_of(owner), carla_id)) fails e
      and e.message.contains("an order")
  })
}

test "a customer may have ten gates waiting to be measured" with scenarios {
  play(() => {
    Shop { customer, .. } = shop.with_plain_bars()
    for _ in 0..10 { _ = customer.send(Server.intake.request(driveway)) }
    expect customer.send(Server.intake.request(driveway)) fails e
      and e.message.contains("many gates")
  })
}

test "an order that lacks the rise for its way isn't one of the ten" with scenarios {
  play(() => {
    Shop { customer, installer, id, .. } = shop.with_plain_bars()
    shop.measure(installer, id, Opening { ..sloping, rises: Rises { right_inward: 0 } })
    expect shop.stage(customer, id) is :to_measure
    for _ in 0..10 { _ = customer.send(Server.intake.request(driveway)) }
    expect customer.send(Server.intake.request(driveway)) fails e
      and e.message.contains("many gates")
  })
}

test "correcting the phone keeps the signatures" with scenarios {
  play(() => {
    Shop { customer, id, .. } = shop.with_plain_bars_signed()
    corrected = Details { ..driveway, phone: "33 5550 0142" }
    shop.correct(customer, id, corrected)
    shown = shop.look(customer, id)
    expect shown.details == corrected and shown.stage is :approved
  })
}

test "if a customer moves a gate just as it's measured, the move comes first or is refused"
    with scenarios {
  play(() => {
    Shop { customer, installer, id, .. } = shop.with_request()
    moved = Details { ..driveway, address: "Juárez 80" }
    shown = shop.look(customer, id)
    simulate(only: [], () => {
      replies = tasks.map_index(2, i => match i {
        0 => installer.post_call(shop.measuring(shown, sloping))
        else => customer.post_call(shop.correcting(shown, moved))
      })

      is_moved = shop.look(customer, id).details == moved
      expect replies[0].status() == 200 and replies[1].status() == if is_moved { 200 } else { 403 }
      expect customer.send(Server.history.list(id)).last()?.event == some(:measured(none, sloping))
    })
  })
}
