import test_tabs { BrowserTab, css }
import server/scenarios { becomes_true }
import ../history
import ../main { play }
import ../order { Details }
import ../shop { Shop, correct, gentle_slope, hidalgo }

with scenarios

const notice = "Now that the opening is measured, only the shop can change the address. Write to the shop to change it."

fn newest_changes(tab: BrowserTab) -> List<Text> { tab.texts(css("li:first-child .change")) }

test "a customer can't move a signed gate, but the shop can, and the history says from where"
    with test_tabs {
  play(() => {
    Shop { customer, installer, id, .. } = shop.with_thin_bars_signed()
    entries = customer.send(Server.history.list(id))
    moved = Details { ..hidalgo, address: "Juárez 80", phone: "555 0100" }
    expect correct(customer, id, moved) fails e
      and e.kind is :forbidden
      and e.message.contains("Write to the shop")
    expect shop.look(customer, id).details == hidalgo
    expect customer.send(Server.history.list(id)) == entries

    correct(customer, id, Details { ..hidalgo, phone: "555 0100" })
    expect newest_changes(customer.open_tab("/orders/{id}")) == ["Phone: (blank) → 555 0100"]

    correct(installer, id, moved)
    tab = customer.open_tab("/orders/{id}")
    expect tab.has_text(css("hgroup p"), "Juárez 80 · 555 0100")
    expect tab.texts(css("li:first-child b")) == ["ivan"]
    expect tab.texts(css(".timeline li:first-child p")) == ["Corrected the order's details."]
    expect newest_changes(tab) == ["Address: Hidalgo 12 → Juárez 80"]
    expect tab.texts(css(".ink")) == ["carla", "sergio"] and tab.is_visible("Revision 2")
  })
}

test "a form that was opened before the measuring can't change the address after it"
    with test_tabs {
  play(() => {
    Shop { customer, installer, id, .. } = shop.with_request(details: hidalgo)
    tab = customer.open_tab("/orders/{id}/details")
    expect not tab.is_visible(notice)
    tab.type("Address", "Hidalgo 21")
    tab.click("Save")
    expect newest_changes(tab) == ["Address: Hidalgo 12 → Hidalgo 21"]

    tab.click("More")
    tab.click("Correct the details")
    tab.type("Address", "Juárez 80")
    shop.measure(installer, id, gentle_slope)
    if each(false, true) { expect becomes_true(15s, () => tab.is_visible(notice)) }
    tab.click("Save")
    expect shop.look(customer, id).details.address == "Hidalgo 21"
    expect tab.screen().contains("Nothing was saved.")
  })
}

test "a customer's form says who can change the address, and still saves the title and the phone"
    with test_tabs {
  play(() => {
    Shop { customer, smith, id, .. } = shop.with_thin_bars_signed()
    expect not smith.open_tab("/orders/{id}/details").is_visible(notice)
    tab = customer.open_tab("/orders/{id}/details")
    expect tab.is_visible(notice)
    tab.type("Which gate", "Patio")
    tab.type("Phone (optional)", "555 0100")
    tab.click("Save")
    expect newest_changes(tab) == ["Which gate: Driveway → Patio", "Phone: (blank) → 555 0100"]
    expect tab.is_visible("Ready to cut")
  })
}
