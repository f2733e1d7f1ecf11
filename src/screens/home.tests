import test_tabs { css }
import server/scenarios
import /share/gate { Opening, one_rise, plain_bars, sloping }
import ../account { joined }
import ../closing
import ../history
import ../intake
import ../main { play }
import ../order { Details, Title }
import ../shop { Shop, driveway }

with scenarios

fn request(at: Shop, title: Title) -> Text {
  at.customer.send(Server.intake.request(Details { ..driveway, title }))
}

// Has an order in each pile, and two that wait for a design.
fn busy_shop() -> Shop {
  busy = shop.with_plain_bars_signed()
  _ = request(busy, "Alley")
  (patio, ramp, yard) = (request(busy, "Patio"), request(busy, "Ramp"), request(busy, "Yard"))
  shop.measure(busy.installer, patio, Opening { width: 1_200, rises: one_rise(0) })
  shop.measure(busy.installer, ramp, Opening { width: 2_500, rises: one_rise(200) })
  shop.measure(busy.installer, yard, sloping)
  shop.design(busy.smith, ramp, plain_bars)
  shop.design(busy.smith, yard, plain_bars)
  shop.sign(busy.smith, yard, :smith)
  busy.smith.send(Server.closing.cancel(shop.stamp(busy.smith, request(busy, "Stable"))))
  busy
}

test "the order book counts each pile, and lists its orders" with test_tabs {
  play(() => {
    tab = busy_shop().smith.open_tab("/")
    expect tab.texts(css(".piles strong")) == ["5", "1", "2", "1", "1", "1"]
    expect tab.texts(css(".row-link")) == ["Yard", "Ramp", "Patio", "Alley", "Driveway"]
    expect tab.texts(css("tbody .badge"))
      == ["Customer to sign", "To redesign", "To design", "To measure", "Ready to cut"]

    tab.click(css(".piles span", text: "To design"))
    expect tab.texts(css(".row-link")) == ["Ramp", "Patio"]
    expect tab.texts(css("tbody tr > :nth-child(2)")) == ["carla", "carla"]
    expect tab.texts(css("tbody tr > :nth-child(3)")) == ["2,500 mm", "1,200 mm"]
    tab.click(css(".piles span", text: "Closed"))
    expect tab.texts(css(".row-link")) == ["Stable"]
  })
}

test "a new customer sees no gates, and no link to the shop's people" with test_tabs {
  play(() => {
    _ = shop.with_request()
    tab = joined("diego").open_tab("/")
    expect tab.is_visible("Ask for a gate, and we'll come to measure the opening.")
    expect not tab.is_visible("People") and not tab.received_text().contains("Driveway")
  })
}

test "a customer's message is flagged until the shop answers, even on a closed order"
    with test_tabs {
  play(() => {
    Shop { customer, smith, id, .. } = shop.with_plain_bars()
    customer.send(Server.history.write(id, "In black, please."))
    shop.sign(customer, id, :customer)
    expect smith.open_tab("/").texts(css("tbody .badge")) == ["Smith to sign", "New message"]

    smith.send(Server.closing.cancel(shop.stamp(smith, id)))
    customer.send(Server.history.write(id, "Why?"))
    expect smith.open_tab("/").texts(css("tbody .badge")) == ["Canceled", "New message"]
    smith.send(Server.history.write(id, "We have no black."))
    expect smith.open_tab("/").is_visible("There are no orders in this pile.")
  })
}

test "an order is found by its number" with test_tabs {
  play(() => {
    Shop { smith, id, .. } = busy_shop()
    tab = smith.open_tab("/")
    tab.type("Search", id)
    expect scenarios.becomes_true(2s, () => tab.texts(css(".row-link")) == ["Driveway"])
  })
}

test "a customer's card has the gate's drawing and its stage" with test_tabs {
  play(() => {
    tab = shop.with_plain_bars().customer.open_tab("/")
    expect tab.count(css(".bar")) == 23 and tab.texts(css(".badge")) == ["To sign"]
  })
}
