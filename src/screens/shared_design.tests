// A design form that's open while someone else saves another way of hanging or center gap.
import test_tabs { BrowserTab, css }
import server/scenarios { wait }
import /share/gate { Design, Opening, hung }
import /share/hanging { Rises, Way }
import ../main { play }
import ../shop { Shop, look, thin_bars }
import ./ways { choose }

with scenarios

const three_rises = Opening {
  width: 3_000,
  rises: Rises { left_inward: 40, right_inward: 30, pair_inward: 20 },
}

const pair = hung(thin_bars, :pair_inward)
const right_leaf = hung(thin_bars, :right_inward)

test "a smith who chooses one leaf while an owner saves a pair is asked which to keep"
    with test_tabs {
  play(() => {
    Shop { owner, smith, id, .. } = shop.with_gate(three_rises, thin_bars)
    tab = smith.open_tab("/orders/{id}/design")
    choose(tab, :right_inward)
    shop.design(owner, id, pair)
    wait(15s)
    expect tab.is_visible("It clears the ground by 30 mm.") and tab.count(css(".bar")) > 0

    tab.click("Save")
    keeps_his = each(true, false)
    tab.click(if keeps_his { "Keep mine" } else { "Use theirs" })
    if not keeps_his {
      expect tab.value("Center gap") == "10" and tab.is_visible("It clears the ground by 40 mm.")
    }

    tab.click("Save")
    saved = look(smith, id)
    expect tab.address() == "/orders/{id}"
    expect (saved.design, saved.revision)
      == if keeps_his { (some(right_leaf), 4) } else { (some(pair), 3) }
  })
}

test "a smith who turns a pair into one leaf can save it, whatever he says of a new center gap"
    with test_tabs {
  play(() => {
    Shop { owner, smith, id, .. } = shop.with_gate(three_rises, pair)
    tab = smith.open_tab("/orders/{id}/design")
    choose(tab, :right_inward)
    shop.design(owner, id, Design { ..pair, center_gap: 30 })
    wait(15s)
    tab.click("Save")
    if tab.is_visible("Use theirs") { tab.click(each("Keep mine", "Use theirs")) }
    expect tab.is_visible("It clears the ground by 30 mm.") and not tab.is_visible("Center gap")

    tab.click("Save")
    expect tab.address() == "/orders/{id}" and look(smith, id).design == right_leaf
  })
}
