// Going back to an earlier version of a gate, from an order's history.
import test_tabs { BrowserTab, css }
import server/scenarios { becomes_true, wait }
import /share/gate { Design, Opening, hung }
import /share/hanging { Rises }
import ../closing
import ../cutting
import ../history
import ../main { play }
import ../people { invited }
import ../shop { Shop, first_design, mails_after, thin_bars, two_rises }
import ./page { entry_at, pieces_on, press_entry, question_on, standing_on }

with scenarios

const taller = Design { ..thin_bars, height: 2_000 }

fn places_with_button(tab: BrowserTab) -> List<Int> {
  List
    .filled_by(tab.count(css(".timeline li")), place => place)
    .filter(place => tab.count(css("{entry_at(place)} button")) > 0)
}

test "a smith goes back from a taller pair to the first design, if he agrees" with test_tabs {
  play(() => {
    scene = shop.with_thin_bars_and_two_rises()
    Shop { smith, id, .. } = scene
    shop.both_sign(scene)
    pair = Design { ..hung(thin_bars, :pair_inward), clearance: 40 }
    shop.design(smith, id, pair)
    shop.design(smith, id, Design { ..pair, height: 2_000 })
    tab = smith.open_tab("/orders/{id}")
    earlier_entries = tab.texts(css(".timeline :is(b, p, .change)"))
    expect tab.texts(css(".timeline button")) == ["Go back to this", "Go back to this"]

    press_entry(tab, first_design)
    expect question_on(tab) == [
      "Way of hanging | a pair inward | left inward",
      "Gate height | 2,000 mm | 1,800 mm",
      "Ground clearance | 40 mm | 60 mm",
      "Center gap | 10 mm | none",
    ]
    if each(true, false) { tab.click("Keep it as it is") } else { tab.press("escape") }
    expect tab.count(css("dialog")) == 0 and standing_on(tab) == "To sign, Revision 4"

    press_entry(tab, first_design)
    tab.click("Yes, go back")
    expect tab.count(css("dialog")) == 0 and standing_on(tab) == "To sign, Revision 5"
    sheet = smith.send(Server.cutting.sheet(id))
    expect sheet.order.design == thin_bars and sheet.list is none and tab.count(css(".ink")) == 0
    expect tab.texts(css(".timeline :is(b, p, .change)"))
      == [
        "sergio",
        "Went back to an earlier version.",
        "Way of hanging: a pair inward → left inward",
        "Gate height: 2,000 mm → 1,800 mm",
        "Ground clearance: 40 mm → 60 mm",
        "Center gap: 10 mm → none",
      ] + earlier_entries

    shop.both_sign(scene)
    tab.visit("/orders/{id}/cutting-list")
    expect pieces_on(tab) == "2|1,800 mm|2|2,940 mm|24|1,760 mm"
  })
}

test "an installer undoes a wrong width, which cancels the signatures with one mail"
    with test_tabs {
  play(() => {
    scene = shop.with_thin_bars_and_two_rises()
    Shop { installer, id, .. } = scene
    shop.measure(installer, id, Opening { ..two_rises, width: 3_300 })
    shop.both_sign(scene)
    tab = installer.open_tab("/orders/{id}")
    press_entry(tab, first_design)
    expect question_on(tab) == ["Opening width | 3,300 mm | 3,000 mm"]
    expect tab.has_text(css("dialog .alert"), "cancels both signatures and withdraws the cutting")
    expect mails_after(id, () => tab.click("Yes, go back")) == 1

    expect standing_on(tab) == "To sign, Revision 4" and tab.count(css(".ink")) == 0
    sheet = installer.send(Server.cutting.sheet(id))
    expect sheet.order.opening == two_rises and sheet.list is none
    expect tab.texts(css(".timeline :is(b, p, .change)"))[..5] == [
      "ivan",
      "The change canceled the signatures.",
      "ivan",
      "Went back to an earlier version.",
      "Opening width: 3,300 mm → 3,000 mm",
    ]
  })
}

test "an owner goes back to a gate that hits the ground, and then to his own going back"
    with test_tabs {
  play(() => {
    Shop { customer, installer, smith, owner, id } = shop.with_thin_bars_and_two_rises()
    steeper = Opening { ..two_rises, rises: Rises { left_inward: 70, pair_inward: 20 } }
    shop.measure(installer, id, steeper)
    shop.design(smith, id, Design { ..thin_bars, clearance: 90 })
    tab = owner.open_tab("/orders/{id}")
    press_entry(tab, first_design)
    expect question_on(tab)
      == ["Rise for left inward | 70 mm | 40 mm", "Ground clearance | 90 mm | 60 mm"]
    tab.click("Yes, go back")
    expect standing_on(tab) == "To sign, Revision 5"
    expect tab.is_visible("It clears the ground by 20 mm.")

    press_entry(tab, 3)
    expect question_on(tab) == ["Rise for left inward | 40 mm | 70 mm"]
    tab.click("Yes, go back")
    expect standing_on(tab) == "To redesign, Revision 6"
    expect shop.look(owner, id).design == thin_bars
    expect shop.sign(customer, id, :customer) fails e and e.message.contains("hit the ground")

    expect places_with_button(tab) == [first_design, 4, 5]
    press_entry(tab, 5)
    tab.click("Yes, go back")
    expect standing_on(tab) == "To sign, Revision 7"
    expect shop.look(owner, id).opening == two_rises
  })
}

test "an entry says who can go back to it, if that would change another's part" with test_tabs {
  play(() => {
    Shop { installer, smith, id, .. } = shop.with_thin_bars_and_two_rises()
    shop.design(smith, id, taller)
    shop.measure(installer, id, Opening { ..two_rises, width: 3_300 })
    both = "Going back to this changes the measurements and the design, so it takes an owner."
    (forge, van) = (smith.open_tab("/orders/{id}"), installer.open_tab("/orders/{id}"))
    expect places_with_button(forge) == [] and places_with_button(van) == [3]
    expect van.texts(css(".needs")) == [both]
    expect forge.texts(css(".needs")) == [
      "Going back to this changes the measurements, so it takes an installer or an owner.",
      both,
    ]

    shop.design(smith, id, thin_bars)
    expect becomes_true(15s, () => standing_on(van) == "To sign, Revision 5")
    expect places_with_button(van) == [first_design]
    expect van.texts(css(".needs"))
      == ["Going back to this changes the design, so it takes a smith or an owner.", both]
  })
}

test "only staff can go back, and only to a designed gate that isn't the present one"
    with test_tabs {
  play(() => {
    scene = shop.with_thin_bars_and_two_rises()
    Shop { customer, smith, id, .. } = scene
    shop.design(smith, id, taller)
    shop.design(smith, id, thin_bars)
    shop.both_sign(scene)
    expect places_with_button(smith.open_tab("/orders/{id}")) == [3]
    expect customer.open_tab("/orders/{id}").count(css(".timeline :is(button, .needs)")) == 0

    before = (shop.look(smith, id), smith.send(Server.history.list(id)))
    expect mails_after(id, () => shop.go_back(smith, id, first_design)) == 0
    expect shop.go_back(smith, id, 1) fails e and e.kind is :invalid
    expect shop.go_back(customer, id, each(first_design, 3)) fails e and e.kind is :forbidden
    expect (shop.look(smith, id), smith.send(Server.history.list(id))) == before
    expect standing_on(smith.open_tab("/orders/{id}")) == "Ready to cut, Revision 4"
  })
}

test "going back is refused if the gate changes after the question, until it's asked again"
    with test_tabs {
  play(() => {
    Shop { smith, id, .. } = shop.with_thin_bars_and_two_rises()
    (other_smith, _) = invited("sara", :smith)
    shop.design(smith, id, taller)
    tab = smith.open_tab("/orders/{id}")
    press_entry(tab, first_design)
    is_on_its_way = each(true, false)
    if is_on_its_way {
      tab.set_network(:late_request(3s))
      tab.click("Yes, go back")
    }

    shop.design(other_smith, id, Design { ..taller, bar_width: 25 })
    if not is_on_its_way {
      wait(each(0s, 20s))  // The page may or may not have heard of it.
      expect question_on(tab) == ["Gate height | 2,000 mm | 1,800 mm"]
      tab.click("Yes, go back")
    }

    expect becomes_true(15s, () => tab.screen().contains("Please check it and try again."))
    tab.set_network(:ok)
    expect becomes_true(15s, () => standing_on(tab) == "To sign, Revision 4")

    press_entry(tab, first_design)
    expect question_on(tab) == ["Gate height | 2,000 mm | 1,800 mm", "Bar width | 25 mm | 20 mm"]
    tab.click("Yes, go back")
    wait(20s)  // for any copy of the first request to arrive
    expect standing_on(tab) == "To sign, Revision 5"
    expect shop.look(smith, id).design == thin_bars
  })
}

test "a signature that comes while the question is open is warned of, and then canceled"
    with test_tabs {
  play(() => {
    Shop { customer, smith, id, .. } = shop.with_thin_bars_and_two_rises()
    shop.design(smith, id, taller)
    tab = smith.open_tab("/orders/{id}")
    press_entry(tab, first_design)
    expect tab.count(css("dialog .alert")) == 0
    shop.sign(customer, id, :customer)
    expect becomes_true(15s, () => tab.is_visible("It cancels the signature on this gate."))
    tab.click("Yes, go back")
    expect standing_on(tab) == "To sign, Revision 4" and tab.count(css(".ink")) == 0
  })
}

test "going back happens once whatever the network does" with test_tabs {
  play(() => {
    Shop { smith, id, .. } = shop.with_thin_bars_and_two_rises()
    shop.design(smith, id, taller)
    tab = smith.open_tab("/orders/{id}")
    press_entry(tab, first_design)
    tab.set_network(each(:lost_request(1), :lost_reply(1), :repeat(5s)))
    tab.click("Yes, go back")
    wait(45s)
    expect standing_on(tab) == "To sign, Revision 4" and not tab.screen().contains("try again")
    expect smith.send(Server.history.list(id)).size == 5
  })
}

test "an installed gate can't go back until it's reopened, and then gets no warning"
    with test_tabs {
  play(() => {
    scene = shop.with_thin_bars_and_two_rises()
    Shop { installer, smith, owner, id, .. } = scene
    shop.design(smith, id, taller)
    shop.both_sign(scene)
    installer.send(Server.closing.mark_installed(shop.stamp(installer, id)))
    expect owner.open_tab("/orders/{id}").count(css(".timeline :is(button, .needs)")) == 0
    expect shop.go_back(owner, id, first_design) fails e and e.message.contains("is closed")

    tab = smith.open_tab("/orders/{id}")
    tab.click("Reopen")
    press_entry(tab, first_design)
    tab.click("Yes, go back")
    expect standing_on(tab) == "To sign, Revision 4"

    shop.both_sign(scene)
    tab.visit("/orders/{id}/cutting-list")
    expect tab.is_visible("Ready to cut") and tab.count(css(".alert")) == 0
    expect pieces_on(tab) == "2|1,800 mm|2|2,940 mm|24|1,760 mm"
  })
}
