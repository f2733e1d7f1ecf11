// A gate of two leaves.
import test_tabs { css }
import server/scenarios
import /share/gate { Design, Opening, hung }
import /share/hanging { Rises }
import ../main { play }
import ../shop { Shop, steep_driveway, thin_bars, three_rises }
import ./page { choose, drawn, gaps_between, pieces_on, standing_on }

with scenarios

const pair = hung(thin_bars, :pair_inward)

test "the driveway gets two leaves that mirror each other, and one list for both" with test_tabs {
  play(() => {
    scene = shop.with_request()
    Shop { installer, smith, id, .. } = scene
    shop.measure(installer, id, steep_driveway)
    tab = smith.open_tab("/orders/{id}/design")
    expect not tab.is_visible("Center gap")
    choose(tab, :pair_inward)
    expect tab.value("Center gap") == "10"
    tab.type("Ground clearance", "190")
    tab.type("Bar width", "20")
    tab.click("Save")
    expect tab.is_visible("It clears the ground by 20 mm.")
    expect tab.texts(css(".width-sum dd"))
      == ["38 × 20 mm", "26 × 95 mm", "10 × 94 mm", "2 × 10 mm", "10 mm", "4,200 mm"]

    (left, right) = (".front-view .leaf:has(+ .leaf)", ".leaf + .leaf")
    (left_bars, right_bars) = (drawn(tab, left, ".bar"), drawn(tab, right, ".bar"))
    expect gaps_between(left_bars) == List.filled(13, 95) + List.filled(5, 94)
    expect gaps_between(right_bars) == List.filled(5, 94) + List.filled(13, 95)
    expect drawn(tab, left, ".rail") == [(10, 2_095), (10, 2_095)]
    expect drawn(tab, right, ".rail") == [(2_105, 4_190), (2_105, 4_190)]
    expect left_bars[0] == (10, 30) and right_bars[0] == (2_105, 2_125)
    expect drawn(tab, left, ".hinge") == [(-42, 11), (-42, 11)]
    expect drawn(tab, right, ".hinge") == [(4_189, 4_242), (4_189, 4_242)]

    shop.both_sign(scene)
    sheet = smith.open_tab("/orders/{id}/cutting-list")
    expect sheet.is_visible("Revision 2") and sheet.screen().contains("Take 14 lengths")
    expect pieces_on(sheet) == "4|1,800 mm|4|2,045 mm|34|1,760 mm"
    marks = sheet.texts(css(".marks li"))
    expect marks.size == 17 and sheet.screen().contains("These marks are for both leaves")
    expect [0, 1, 15, 16].map(i => copy marks[i]) == ["95", "210", "1,817", "1,931"]
  })
}

test "an odd millimeter widens the center gap, which the largest gap limits" with test_tabs {
  play(() => {
    scene = shop.with_gate(Opening { width: 3_001, rises: Rises { pair_inward: 40 } }, pair)
    Shop { customer, smith, id, .. } = scene
    shop.both_sign(scene)
    expect pieces_on(smith.open_tab("/orders/{id}/cutting-list"))
      == "4|1,800 mm|4|1,445 mm|24|1,760 mm"

    tab = smith.open_tab("/orders/{id}/design")
    expect tab.texts(css(".width-sum dd"))
      == ["28 × 20 mm", "18 × 93 mm", "8 × 92 mm", "2 × 10 mm", "11 mm", "3,001 mm"]
    expect drawn(tab, ".leaf + .leaf", ".rail")[0] == (1_506, 2_991)
    tab.type("Center gap", "100")
    tab.click("Save")
    expect tab.count(css(".ink")) == 0 and tab.is_visible("To redesign")
    expect tab.is_visible("The center gap comes to 101 mm, which is wider than the largest gap.")
    expect tab.texts(css("li:nth-child(2) .change")) == ["Center gap: 10 mm → 100 mm"]
    expect shop.sign(customer, id, :customer) fails e and e.message.contains("center gap")

    tab.click("Change design")
    tab.type("Center gap", "99")
    tab.click("Save")
    expect tab.texts(css(".width-sum dd")).has("99 mm")
    expect drawn(tab, ".leaf + .leaf", ".rail")[0] == (1_550, 2_991)
    shop.both_sign(scene)
  })
}

test "a narrow pair is just two frames, and wide gaps leave it no room" with test_tabs {
  play(() => {
    scene = shop.with_gate(Opening { width: 300, rises: Rises { pair_inward: 0 } }, pair)
    Shop { smith, id, .. } = scene
    shop.both_sign(scene)
    sheet = smith.open_tab("/orders/{id}/cutting-list")
    expect sheet.count(css(".bar")) == 4
    expect drawn(sheet, ".leaf + .leaf", ".bar") == [(155, 175), (270, 290)]
    expect pieces_on(sheet) == "4|1,800 mm|4|95 mm" and sheet.count(css(".marks")) == 0

    shop.design(smith, id, Design { ..pair, side_gap: 100, center_gap: 100 })
    tab = smith.open_tab("/orders/{id}")
    expect tab.is_visible("To redesign") and tab.screen().contains("These bars can't be spaced")
  })
}

test "the form refuses a center gap that's 0, 101 or blank" with test_tabs {
  play(() => {
    Shop { smith, id, .. } = shop.with_gate(steep_driveway, pair)
    before = shop.look(smith, id)
    tab = smith.open_tab("/orders/{id}/design")
    typed = each("0", "101", "")
    tab.type("Center gap", typed)
    tab.click("Save")
    expect tab.screen()
      .contains(if typed == "" { "A pair needs a center gap" } else { "from 1 to 100" })
    expect shop.look(smith, id) == before
  })
}

test "any rise cancels both signatures, even one that the design doesn't use" with test_tabs {
  play(() => {
    scene = shop.with_gate(steep_driveway, Design { ..pair, clearance: 190 })
    shop.both_sign(scene)
    tab = scene.installer.open_tab("/orders/{scene.id}/measure")
    tab.click("Save")
    expect tab.is_visible("Ready to cut") and tab.is_visible("Revision 2")

    tab.click("Measure again")
    tab.type("Rise for left outward", "0")
    tab.click("Save")
    expect tab.count(css(".ink")) == 0 and tab.is_visible("Revision 3")
    expect tab.texts(css("li:nth-child(2) .change"))
      == ["Rise for left outward: not measured → 0 mm"]

    tab.click("Measure again")
    tab.type("Rise for a pair inward", "")
    tab.click("Save")
    expect tab.is_visible("To measure") and tab.is_visible("Revision 4")
    expect tab.texts(css("li:first-child .change"))
      == ["Rise for a pair inward: 170 mm → not measured"]
  })
}

test "trying a pair and going back to one leaf changes nothing" with test_tabs {
  play(() => {
    Shop { smith, id, .. } = shop.with_thin_bars_signed()
    tab = smith.open_tab("/orders/{id}/design")
    choose(tab, :pair_inward)
    tab.type("Center gap", each("25", "101", ""))
    choose(tab, :left_inward)
    tab.click("Save")
    expect tab.address() == "/orders/{id}" and tab.is_visible("Revision 2")
    expect tab.is_visible("Ready to cut") and not tab.is_visible("Center gap")
  })
}

test "a pair's center gap stays with it, and goes when it becomes one leaf" with test_tabs {
  play(() => {
    Shop { smith, id, .. } = shop.with_gate(steep_driveway, Design { ..pair, center_gap: 25 })
    tab = smith.open_tab("/orders/{id}/design")
    choose(tab, :right_inward)
    choose(tab, :pair_outward)
    expect tab.value("Center gap") == "25"
    choose(tab, :left_inward)
    if each(false, true) { tab.reload() }
    tab.click("Save")
    expect tab.texts(css("li:first-child .change"))
      == ["Way of hanging: a pair inward → left inward", "Center gap: 25 mm → none"]
  })
}

test "a center gap that was typed is still there after trying one leaf" with test_tabs {
  play(() => {
    Shop { smith, id, .. } = shop.with_gate(steep_driveway, each(thin_bars, pair))
    tab = smith.open_tab("/orders/{id}/design")
    choose(tab, :pair_inward)
    tab.type("Center gap", "25")
    choose(tab, :right_inward)
    choose(tab, :pair_inward)
    expect tab.value("Center gap") == "25"
  })
}

test "a pair that was being typed comes back after a reload" with test_tabs {
  play(() => {
    Shop { smith, id, .. } = shop.with_gate(steep_driveway, thin_bars)
    tab = smith.open_tab("/orders/{id}/design")
    choose(tab, :pair_inward)
    center_gap = each(10, 25)
    if center_gap != 10 { tab.type("Center gap", "{center_gap}") }
    tab.reload()
    tab.click("Save")
    expect shop.look(smith, id).design == Design { ..pair, center_gap }
  })
}

test "an open form follows another smith's change of way" with test_tabs {
  play(() => {
    wide_pair = Design { ..pair, center_gap: 25 }
    (first, theirs) = each((thin_bars, wide_pair), (wide_pair, thin_bars))
    Shop { owner, smith, id, .. } = shop.with_gate(steep_driveway, first)
    tab = smith.open_tab("/orders/{id}/design")
    tab.type("Gate height", "2000")
    shop.design(owner, id, theirs)
    scenarios.wait(15s)
    tab.click("Save")
    expect shop.look(smith, id).design == theirs
    tab.click("Save")
    expect shop.look(smith, id).design == Design { ..theirs, height: 2_000 }
  })
}

test "a center gap that doesn't fit gives way to the saved one after trying one leaf"
    with test_tabs {
  play(() => {
    Shop { smith, id, .. } = shop.with_gate(three_rises, Design { ..pair, center_gap: 25 })
    tab = smith.open_tab("/orders/{id}/design")
    tab.type("Center gap", "101")
    choose(tab, :right_inward)
    choose(tab, :pair_inward)
    expect tab.value("Center gap") == "25"
    tab.click("Save")
    expect standing_on(tab) == "To sign, Revision 2"
  })
}
