import server/scenarios
import ../share/gate { one_rise, plain_bars, sloping }
import ./account { joined }
import ./main { play }
import ./order { Details }
import ./shop { Shop, driveway }
import ./signing

with scenarios

test "the history says who did what, and when a change canceled the signatures" {
  play(() => {
    Shop { customer, installer, id, .. } = shop.with_plain_bars_signed()
    steeper = Opening { ..sloping, rises: one_rise(70) }
    shop.measure(installer, id, steeper)
    shop.measure(installer, id, steeper)
    customer.send(Server.history.write(id, "Why?"))

    expected: List<(Text, Event)> = [
      ("carla", :opened),
      ("ivan", :measured(none, sloping)),
      ("sergio", :designed(none, plain_bars)),
      ("carla", :signed(:customer, 2)),
      ("sergio", :signed(:smith, 2)),
      ("ivan", :measured(sloping, steeper)),
      ("ivan", :canceled_signatures),
      ("carla", :wrote("Why?")),
    ]

    expect customer.send(Server.history.list(id)).map(it => (it.author, it.event)) == expected
  })
}

test "a stranger can't read an order's history, or write in it" {
  play(() => {
    (id, diego) = (shop.with_request().id, joined("diego"))
    expect diego.send(Server.history.list(id)) fails e and e.kind is :not_found
    expect diego.send(Server.history.write(id, "Hola")) fails e and e.kind is :not_found
  })
}

test "a history that's full of messages doesn't stop the work" {
  set_time_limit(120s)
  play(() => {
    Shop { customer, installer, smith, id, .. } = shop.with_request()
    for place in 1..1_000 {
      (if place % 50 == 0 { installer } else { customer }).send(Server.history.write(id, "Hola"))
    }

    expect customer.send(Server.history.write(id, "Hola")) fails e and e.message.contains("is full")
    expect shop.correct(customer, id, Details { ..driveway, title: "Patio" }) fails e
      and e.message.contains("is full")
    shop.measure(installer, id, sloping)
    shop.design(smith, id, plain_bars)
    shop.measure(installer, id, Opening { ..sloping, width: 3_300 })
    shop.go_back(installer, id, 1_001)
    expect shop.look(installer, id).opening == sloping
  })
}

test "a customer who signs and takes back over and over has to wait for the shop" {
  play(() => {
    Shop { customer, smith, id, .. } = shop.with_plain_bars()

    // With this message she reaches the limit while she's signed, and can still take that back.
    if each(true, false) { customer.send(Server.history.write(id, "Hola")) }
    for _ in 0..50 {
      shop.sign(customer, id, :customer)
      customer.send(Server.signing.take_back(shop.stamp(customer, id), :customer))
    }

    expect shop.sign(customer, id, :customer) fails e and e.message.contains("wait for the shop")
    shop.sign(smith, id, :smith)
    shop.sign(customer, id, :customer)
    expect shop.stage(smith, id) is :approved
  })
}

test "after fifty messages with no answer, a customer can sign but has to wait to write" {
  play(() => {
    Shop { customer, smith, id, .. } = shop.with_plain_bars()
    writing = Server.history.write(id, "Hola")
    for _ in 0..50 { customer.send(writing) }
    expect customer.send(writing) fails e and e.message.contains("wait for the shop")
    expect shop.correct(customer, id, Details { ..driveway, title: "Patio" }) fails e
      and e.message.contains("wait for the shop")

    shop.sign(customer, id, :customer)
    for _ in 0..=100 { smith.send(writing) }
    customer.send(writing)
  })
}
