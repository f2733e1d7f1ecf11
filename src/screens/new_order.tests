// Choosing the customer when the shop takes an order.
import test_tabs { BrowserTab }
import server/scenarios
import ../account { joined, signed_in }
import ../main { play }
import ../order_book

with scenarios

fn add(tab: BrowserTab, name: Str, email: Str) {
  tab.click("Add a new customer")
  tab.type("Their name", name)
  tab.type("Their email", email)
  tab.click("Invite")
}

fn pick(tab: BrowserTab, name: Str, email: Str) {
  tab.type("Customer", email.cut('@').0)
  tab.click("{name} ({email})")
}

test "a customer who's added again after another was picked gets the order" with test_tabs {
  play(() => {
    (carla, owner) = (joined("carla"), signed_in("admin"))
    tab = owner.open_tab("/new-order")
    tab.type("Which gate", "Patio")
    add(tab, "Diego", "diego@example.com")
    pick(tab, "carla", "carla@example.com")
    add(tab, "Diego", "diego@example.com")
    expect tab.value("Customer") == "Diego (diego@example.com)"
    expect tab.value("Which gate") == "Patio"

    tab.type("Address", "Morelos 4")
    tab.click("Open order")
    expect owner.send(Server.order_book.list()).map(it => "{it.customer}: {it.details.title}")
      == ["Diego: Patio"]
    expect carla.send(Server.order_book.list()).is_empty()
  })
}
