import test_tabs { css }
import server/scenarios
import ../account { joined, signed_in }
import ../main { play }
import ../order_book
import ../shop { Shop }

with scenarios

test "a customer asks for a gate, and corrects its address" with test_tabs {
  play(() => {
    tab = joined("carla").open_tab("/")
    tab.click("Ask for a gate")
    tab.type("Which gate", "Patio")
    tab.type("Address", "Morelos 4")
    tab.click("Send request")
    expect tab.texts(css("h1")) == ["Patio"] and tab.is_visible("To measure")

    tab.click("More")
    expect not tab.is_visible("Cancel the order")
    tab.click("Correct the details")
    tab.type("Address", "Morelos 40")
    tab.click("Save")
    expect tab.has_text(css("hgroup p"), "carla · Morelos 40")
  })
}

test "the shop opens an order for a customer whom it picks or invites" with test_tabs {
  play(() => {
    (_, owner) = (joined("carla"), signed_in("admin"))
    tab = owner.open_tab("/")
    tab.click("New order")
    tab.type("Which gate", "Patio")
    name = each("carla", "diego")
    if name == "carla" {
      tab.type("Customer", "car")
      tab.click("carla (carla@example.com)")
    } else {
      tab.click("Add a new customer")
      tab.type("Their name", "diego")
      tab.type("Their email", "diego@example.com")
      tab.click("Invite")
    }

    tab.type("Address", "Morelos 4")
    tab.click("Open order")
    expect owner.send(Server.order_book.list()).map(it => "{it.customer}: {it.details.title}")
      == ["{name}: Patio"]
  })
}

test "an order is marked as installed, reopened and canceled" with test_tabs {
  play(() => {
    Shop { owner, id, .. } = shop.with_plain_bars_signed()
    tab = owner.open_tab("/orders/{id}")
    tab.click("Mark as installed")
    expect tab.is_visible("Installed") and not tab.is_visible("Change design")
    tab.click("Reopen")
    tab.click("More")
    tab.click("Cancel the order")
    tab.click("Cancel it")
    expect tab.is_visible("Canceled") and not tab.is_visible("Cutting list")
  })
}
