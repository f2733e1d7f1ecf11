import test_tabs { BrowserTab, css }
import server/scenarios
import /share/gate { Design, Opening, one_rise, plain_bars, sloping }
import ../account { joined }
import ../main { play }
import ../shop { Shop }

with scenarios

fn number(tab: BrowserTab, selector: Str, attribute: Str) -> Int {
  tab.attribute(css(selector), attribute)?.to_int() else panic("that isn't a whole number")
}

test "the front view has each bar at its place, and the sum under it is the opening"
    with test_tabs {
  play(() => {
    Shop { customer, id, .. } = shop.with_plain_bars()
    tab = customer.open_tab("/orders/{id}")
    expect tab.count(css(".front-view .bar")) == 23
    expect tab.attribute(css(".front-view .leaf"), "transform") == "translate(10 -1885)"
    expect [1, 2, 8, 9, 23].map(n => number(tab, ".bar:nth-child({n})", "x"))
      == [0, 135, 945, 1_079, 2_955]
    expect ["width", "height"].map(name => number(tab, ".bar:first-child", name)) == [25, 1_800]
    expect number(tab, ".rail + .rail", "y") == 1_775
      and number(tab, ".rail + .rail", "width") == 2_980
    expect number(tab, ".skirting + .post", "x") + number(tab, ".skirting + .post", "width") == 0
    expect number(tab, ".cap + .post", "x") == 3_000
    expect tab.texts(css(".front-view text")) == ["3,000 mm", "1,800 mm"]
    expect tab.texts(css(".width-sum dd"))
      == ["23 × 25 mm", "7 × 110 mm", "15 × 109 mm", "2 × 10 mm", "3,000 mm"]
    expect tab.texts(css(".figures dt, .figures dd")).join(" ")
      == "Opening width 3,000 mm Rise for left inward 60 mm Rise for left outward not measured "
        + "Rise for right inward not measured Rise for right outward not measured "
        + "Rise for a pair inward not measured Rise for a pair outward not measured "
        + "Way of hanging left inward Gate height 1,800 mm Ground clearance 85 mm "
        + "Bar width 25 mm Largest gap 110 mm Side gap 10 mm"
  })
}

test "the side view and its verdict follow the ground" with test_tabs {
  play(() => {
    Shop { installer, id, .. } = shop.with_plain_bars()
    (rise, ground_y, verdict) = each(
      (75, 72, "It clears the ground by 10 mm."),
      (76, 71, "It clears the ground by only 9 mm."),
      (84, 62, "It clears the ground by only 1 mm."),
      (85, 60, "It would hit the ground"),
      (170, 60, "which rises 170 mm under a gate that hangs at 85 mm."),
    )
    shop.measure(installer, id, Opening { ..sloping, rises: one_rise(rise) })
    tab = installer.open_tab("/orders/{id}")
    expect tab.has_text(css(".verdict"), verdict)
    expect tab.texts(css(".swing-view text")) == ["85 mm", "+{rise} mm"]
    expect tab.attribute(css(".swing-view .ground"), "d")?.contains("L550 {ground_y} ") == true
    expect number(tab, ".swing-view .rail", "y") == if rise == 170 { 100 } else { 50 }
    expect tab.count(css(".scraping")) == if rise >= 85 { 1 } else { 0 }
  })
}

test "bars that don't fit aren't drawn, and each flaw is explained" with test_tabs {
  play(() => {
    Shop { owner, id, .. } = shop.with_request()
    shop.measure(owner, id, Opening { width: 410, rises: one_rise(0) })
    shop.design(owner, id, Design { ..plain_bars, bar_width: 100, largest_gap: 50, side_gap: 60 })
    tab = owner.open_tab("/orders/{id}")
    expect tab.count(css(".bar")) == 0 and tab.screen().contains("These bars can't be spaced")
    expect tab.is_visible("The side gaps are wider than the largest gap.")
  })
}

test "another customer's address shows nothing of their gate" with test_tabs {
  play(() => {
    id = shop.with_plain_bars().id
    tab = joined("diego").open_tab("/orders/{id}")
    expect tab.is_visible("There's no such order.") and not tab.received_text().contains("Hidalgo")
  })
}
