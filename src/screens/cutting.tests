import test_tabs { css }
import server/scenarios { becomes_true }
import /share/gate { Design, Opening, one_rise, sloping }
import /share/hanging { Rises }
import ../main { play }
import ../shop { Shop }

with scenarios

test "the cutting list has the pieces, the sawing plan and the marks" with test_tabs {
  play(() => {
    Shop { smith, customer, id, .. } = shop.with_plain_bars_signed()
    tab = (if each(true, false) { smith } else { customer }).open_tab("/orders/{id}")
    tab.click("Cutting list")
    expect tab.texts(css(".pieces tbody tr > *")).join("|")
      == "Outer bars|2|1,800 mm|Rails|2|2,930 mm|Inner bars|21|1,750 mm"
    expect tab.screen().contains("All from 25 mm square bar") and tab.is_visible("Revision 2")

    // After the rails and the outer bars, 20 inner bars are left, at three to a length.
    expect tab.screen().contains("Take 9 lengths of 6,000 mm.")
    expect tab.texts(css(".pattern b, .pattern span, .pattern small")).join(" ")
      == [
        "1 × 2,930 2,930 134 mm left",
        "1 × 1,800 1,800 1,750 641 mm left",
        "6 × 1,750 1,750 1,750 741 mm left",
        "1 × 1,750 1,750 2,494 mm left",
      ].join(" ")

    // The last bar begins a bar and a narrow gap before the rail's end, at 2,930 - 25 - 109.
    marks = tab.texts(css(".marks li"))
    expect marks.size == 21
    expect [0, 1, 6, 7, 20].map(i => copy marks[i]) == ["110", "245", "920", "1,054", "2,796"]
  })
}

test "a cutting list that's open at the saw is withdrawn by a new measurement" with test_tabs {
  play(() => {
    Shop { installer, smith, id, .. } = shop.with_plain_bars_signed()
    tab = smith.open_tab("/orders/{id}/cutting-list")
    shop.measure(installer, id, Opening { ..sloping, width: 2_900 })
    expect becomes_true(15s, () => tab.screen().contains("Don't cut."))
    expect tab.count(css(".pieces")) == 0 and not tab.is_visible("Print")
    tab.click("Back to the order")
    expect not tab.is_visible("Cutting list")
  })
}

// 546 bars take 3,276 mm, and leave 2,724 for 545 gaps, of which only the last is 4 mm.
test "the largest gate, with the closest bars, gets its whole list" with test_tabs {
  play(() => {
    Shop { customer, owner, id, .. } = shop.with_request()
    shop.measure(owner, id, Opening { width: 6_000, rises: one_rise(1_999) })
    finest = Design { height: 6_000, clearance: 2_000, bar_width: 6, largest_gap: 5, side_gap: 0 }
    shop.design(owner, id, finest)
    shop.sign(owner, id, :smith)
    shop.sign(customer, id, :customer)
    tab = owner.open_tab("/orders/{id}/cutting-list")
    expect tab.count(css(".bar")) == 546 and tab.screen().contains("Take 548 lengths")
    expect tab.texts(css(".marks li:last-child")) == ["5,978"]
  })
}

// Each leaf is 2,999 mm wide. 274 bars take 1,644 of that, and leave 1,355 for 273 gaps.
test "the largest pair, with the closest bars, gets its whole list" with test_tabs {
  play(() => {
    finest = Design {
      height: 6_000,
      clearance: 2_000,
      bar_width: 6,
      largest_gap: 5,
      side_gap: 0,
      way: :pair_outward,
      center_gap: 1,
    }

    scene = shop.with_gate(Opening { width: 6_000, rises: Rises { pair_outward: 1_999 } }, finest)
    shop.both_sign(scene)
    tab = scene.smith.open_tab("/orders/{scene.id}/cutting-list")
    expect tab.count(css(".bar")) == 548 and tab.screen().contains("Take 550 lengths")
    expect tab.texts(css(".marks li:last-child")) == ["2,977"]
  })
}
