// A form's save that's held up on the network, and arrives after its tab has closed.
import test_tabs { BrowserTab }
import server/scenarios { TestClient, wait }
import /share/gate { Design, Opening, one_rise }
import ../account { joined }
import ../history
import ../main { play }
import ../order { Details }
import ../shop { Shop, first_design, gentle_slope, hidalgo, mails_after, thin_bars }
import ./page { hold_up, pieces_on, press_entry, standing_on }

with scenarios

fn hold_up_save(person: TestClient, address: Str, field: Str, text: Str) {
  phone = person.open_tab(address, browser: "phone")
  phone.type(field, text)
  hold_up(phone, "Save")
}

fn save(tab: BrowserTab, address: Str, field: Str, text: Str) {
  tab.visit(address)
  tab.type(field, text)
  tab.click("Save")
}

const rise = "Rise for left inward"

test "a late save doesn't bring back a rise that was gone back from" with test_tabs {
  play(() => {
    Shop { customer, installer, smith, id, .. } =
      shop.with_gate(Opening { ..gentle_slope, rises: one_rise(70) }, thin_bars)
    form = "/orders/{id}/measure"
    hold_up_save(installer, form, rise, "7")
    laptop = installer.open_tab("/")
    save(laptop, form, rise, "7")
    press_entry(laptop, first_design)
    laptop.click("Yes, go back")
    entries = smith.send(Server.history.list(id))

    wait(1m)
    expect shop.look(smith, id).opening?.rises.left_inward == 70
    expect standing_on(laptop) == "To redesign, Revision 4"
    expect smith.send(Server.history.list(id)) == entries
    expect shop.sign(customer, id, :customer) fails e and e.message.contains("hit the ground")
    expect shop.sign(smith, id, :smith) fails e and e.message.contains("hit the ground")

    save(laptop, form, rise, "7")
    expect standing_on(laptop) == "To sign, Revision 5"
    expect shop.look(smith, id).opening?.rises.left_inward == 7
  })
}

test "a late save doesn't bring back a height that was typed over, or cancel signatures"
    with test_tabs {
  play(() => {
    scene = shop.with_thin_bars()
    Shop { smith, id, .. } = scene
    form = "/orders/{id}/design"
    hold_up_save(smith, form, "Gate height", "2000")
    laptop = smith.open_tab("/")
    save(laptop, form, "Gate height", "2000")
    save(laptop, form, "Gate height", "1800")
    shop.both_sign(scene)

    expect mails_after(id, () => wait(1m)) == 0
    expect standing_on(laptop) == "Ready to cut, Revision 4"
    expect pieces_on(smith.open_tab("/orders/{id}/cutting-list"))
      == "2|1,800 mm|2|2,940 mm|24|1,760 mm"
  })
}

test "a late save doesn't bring back an address, a title or a phone" with test_tabs {
  play(() => {
    Shop { smith, id, .. } = shop.with_thin_bars_signed()
    earlier = smith.send(Server.history.list(id)).size
    (field, right, wrong, mistaken) = each(
      ("Address", "Hidalgo 12", "Juarez 9", Details { ..hidalgo, address: "Juarez 9" }),
      ("Which gate", "Driveway", "Patio", Details { ..hidalgo, title: "Patio" }),
      ("Phone (optional)", "", "555 0100", Details { ..hidalgo, phone: "555 0100" }),
    )
    form = "/orders/{id}/details"
    hold_up_save(smith, form, field, wrong)
    laptop = smith.open_tab("/")
    save(laptop, form, field, wrong)
    save(laptop, form, field, right)

    wait(1m)
    expect shop.look(smith, id).details == hidalgo
    expect smith.send(Server.history.list(id))[earlier..].map(it => it.event)
      == [:changed_details(hidalgo, mistaken), :changed_details(mistaken, hidalgo)]
    expect standing_on(laptop) == "Ready to cut, Revision 2"
  })
}

test "a form that's open while a change is undone keeps its typing, and saves once he's told"
    with test_tabs {
  play(() => {
    Shop { owner, id, .. } = shop.with_thin_bars()
    (part, field, theirs, first, typed) = each(
      ("measure", rise, "7", "40", "45"),
      ("design", "Gate height", "2000", "1800", "1900"),
      ("details", "Address", "Juarez 9", "Hidalgo 12", "Morelos 4"),
    )
    form = "/orders/{id}/{part}"
    (tab, laptop) = (owner.open_tab(form), owner.open_tab("/", browser: "laptop"))
    tab.type(field, typed)
    is_on_its_way = each(false, true)
    if is_on_its_way {
      tab.set_network(:late_request(5s))
      tab.click("Save")
    }

    save(laptop, form, field, theirs)
    save(laptop, form, field, first)
    before = shop.look(owner, id)
    wait(15s)
    if not is_on_its_way { tab.click("Save") }
    expect shop.look(owner, id) == before
    expect tab.screen().contains("changed") and tab.value(field) == typed
    tab.click("Save")
    expect tab.address() == "/orders/{id}"
    tab.visit(form)
    expect tab.value(field) == typed
  })
}

test "a design, a message and a signature don't get in the way of saving the measurements"
    with test_tabs {
  play(() => {
    Shop { customer, installer, smith, id, .. } = shop.with_thin_bars()
    tab = installer.open_tab("/orders/{id}/measure")
    tab.type(rise, "45")
    is_on_its_way = each(false, true)
    if is_on_its_way {
      tab.set_network(:late_request(5s))
      tab.click("Save")
    }

    shop.design(smith, id, Design { ..thin_bars, height: 2_000 })
    customer.send(Server.history.write(id, "Hola"))
    shop.sign(customer, id, :customer)
    expect shop.stage(smith, id) is :awaiting_smith
    wait(15s)
    if not is_on_its_way { tab.click("Save") }

    shown = shop.look(smith, id)
    expect shown.revision == 4 and shown.stage is :to_sign
    expect shown.opening?.rises.left_inward == 45 and shown.design?.height == 2_000
  })
}

test "a late save doesn't bring back a name that was typed over" with test_tabs {
  play(() => {
    carla = joined("carla")
    field = "The name that you sign with"
    phone = carla.open_tab("/account", browser: "phone")
    phone.type(field, "Karla")
    hold_up(phone, "Save name")
    laptop = carla.open_tab("/account")
    for name in ["Karla", "carla"] {
      laptop.type(field, name)
      laptop.click("Save name")
      expect carla.send(Server.account.me()).name == name
    }

    wait(1m)
    expect carla.send(Server.account.me()).name == "carla"
  })
}
