import test_tabs { css }
import server/scenarios { becomes_true }
import /share/gate { Design, Opening, one_rise, sloping }
import /share/hanging { Way }
import ../account { sign_in_by_form }
import ../main { play }
import ../shop { Shop }
import ./page { decide, standing_on }

with scenarios

test "an installer who types meters or centimeters is asked for millimeters" with test_tabs {
  play(() => {
    Shop { installer, id, .. } = shop.with_request()
    tab = installer.open_tab("/orders/{id}")
    tab.click("Measure the opening")
    tab.type("Opening width", each("2.85", "285"))
    tab.type("Rise for left inward", "60")
    tab.click("Save")
    expect tab.screen().contains("whole") and shop.stage(installer, id) is :to_measure

    tab.type("Opening width", "2850")
    tab.click("Save")
    expect tab.texts(css(".figures dd:not(.blank)")) == ["2,850 mm", "60 mm"]
    expect not tab.is_visible("Design the gate")
  })
}

test "each rise is saved for its own way, and a blank isn't 0" with test_tabs {
  play(() => {
    Shop { installer, id, .. } = shop.with_request()
    tab = installer.open_tab("/orders/{id}/measure")
    (way, label): (Way, Str) = each(
      (:left_inward, "Rise for left inward"),
      (:left_outward, "Rise for left outward"),
      (:right_inward, "Rise for right inward"),
      (:right_outward, "Rise for right outward"),
      (:pair_inward, "Rise for a pair inward"),
      (:pair_outward, "Rise for a pair outward"),
    )
    tab.type("Opening width", "3000")
    tab.click("Save")
    expect tab.is_visible("Enter the rise for at least one way.")
    tab.type(label, "0")
    tab.click("Save")
    rises = shop.look(installer, id).opening?.rises else panic("it's measured")
    expect Way.all.filter(it => rises.under(it) is not none) == [way] and rises.under(way) == 0
    expect tab.texts(css("li:first-child .change")) == ["Opening width: 3,000 mm", "{label}: 0 mm"]
  })
}

test "the form refuses blank rises, or one of 2,001 for a way that isn't used" with test_tabs {
  play(() => {
    Shop { installer, id, .. } = shop.with_plain_bars_signed()
    before = shop.look(installer, id)
    tab = installer.open_tab("/orders/{id}/measure")
    (label, typed, message) = each(
      ("Rise for left inward", "", "Enter the rise for at least one way."),
      ("Rise for right outward", "2001", "Enter whole millimeters, from 0 to 2,000."),
    )
    tab.type(label, typed)
    tab.click("Save")
    expect tab.is_visible(message) and shop.look(installer, id) == before
  })
}

test "the smith sees the gate change as they type, and saves it" with test_tabs {
  play(() => {
    Shop { installer, smith, id, .. } = shop.with_request()
    shop.measure(installer, id, sloping)
    tab = smith.open_tab("/orders/{id}")
    tab.click("Design the gate")
    expect tab.is_visible("It clears the ground by 30 mm.") and tab.count(css(".bar")) == 25
    tab.type("Ground clearance", "50")
    expect tab.has_text(css(".verdict"), "It would hit the ground")

    tab.type("Gate height", "2000")
    tab.type("Ground clearance", "80")
    tab.type("Bar width", "20")
    tab.type("Largest gap", "120")
    tab.type("Side gap", "20")
    expect tab.texts(css(".width-sum dd")) == ["22 × 20 mm", "21 × 120 mm", "2 × 20 mm", "3,000 mm"]
    tab.click("Save")
    expect shop.look(smith, id).design
      == Design { height: 2_000, clearance: 80, bar_width: 20, largest_gap: 120, side_gap: 20 }
  })
}

test "a form warns about signatures, and doesn't overwrite someone else's numbers" with test_tabs {
  play(() => {
    Shop { installer, owner, id, .. } = shop.with_plain_bars_signed()
    tab = installer.open_tab("/orders/{id}/measure")
    expect tab.screen().contains("Saving a change cancels both signatures")
    tab.type("Rise for left inward", "70")
    shop.measure(owner, id, Opening { ..sloping, rises: one_rise(90) })
    tab.click("Save")
    expect tab.is_visible("Keep mine") and shop.look(owner, id).opening?.rises.left_inward == 90
  })
}

test "a form's address says why someone can't use it" with test_tabs {
  play(() => {
    Shop { customer, smith, id, .. } = shop.with_request()
    address = "/orders/{id}/design"
    expect customer.open_tab(address).is_visible("Only a smith can choose the design.")
    expect smith.open_tab(address).is_visible("The opening has to be measured first.")
  })
}

test "an installer who's disabled and enabled again signs in, and saves what he had typed"
    with test_tabs {
  play(() => {
    Shop { installer, owner, id, .. } = shop.with_thin_bars()
    (tab, office) = (installer.open_tab("/orders/{id}/measure"), owner.open_tab("/people"))
    tab.type("Rise for left inward", "45")
    decide(office, "ivan", "Disable")
    expect becomes_true(15s, () => tab.is_visible("Your session has ended."))

    decide(office, "ivan", "Enable")
    sign_in_by_form(tab, "ivan", "a-password")
    expect tab.value("Rise for left inward") == "45"
    tab.click("Save")
    expect standing_on(tab) == "To sign, Revision 3"
    expect tab.is_visible("It clears the ground by 15 mm.")
  })
}

test "a new design's clearance starts 30 mm above the rise, unless that's over 2,000"
    with test_tabs {
  play(() => {
    Shop { installer, smith, id, .. } = shop.with_request()
    (rise, clearance, verdict) = each(
      (1_970, "2000", "It clears the ground by 30 mm."),
      (1_971, "1971", "It would hit the ground"),
    )
    shop.measure(installer, id, Opening { width: 3_000, rises: one_rise(rise) })
    tab = smith.open_tab("/orders/{id}/design")
    expect tab.value("Ground clearance") == clearance and tab.screen().contains(verdict)
  })
}
