// The server starts on a data folder that commit fc5694e saved, when an opening had just one rise.
// It's what `shop.with_thin_bars_signed` left: 3,000 wide with a rise of 40, signed at revision 2.
import test_tabs { css }
import server/scenarios
import ../share/gate { hung }
import ./account { signed_in }
import ./history
import ./main { play_on }
import ./screens/page { choose, pieces_on }
import ./shop { Shop, gentle_slope, thin_bars }

with scenarios

const log: [u8] = embed "earlier_data/before_ways/state.0"
const spare_log: [u8] = embed "earlier_data/before_ways/state.1"

fn with_old_order(scene: fn(Shop)) {
  play_on([("data/state.0", log), ("data/state.1", spare_log)], () => {
    scene(Shop {
      owner: signed_in("admin"),
      smith: signed_in("sergio"),
      installer: signed_in("ivan"),
      customer: signed_in("carla"),
      id: "VHCR-5NJ7",
    })
  })
}

test "an old order keeps its revision, stage, signatures, list and history" with test_tabs {
  with_old_order(scene => {
    Shop { customer, id, .. } = scene
    expect customer.send(Server.history.list(id)).map(it => it.event) == [
      :opened,
      :measured(none, gentle_slope),
      :designed(none, thin_bars),
      :signed(:customer, 2),
      :signed(:smith, 2),
    ]

    tab = customer.open_tab("/orders/{id}/cutting-list")
    expect tab.is_visible("Ready to cut") and tab.is_visible("Revision 2")
    expect tab.texts(css(".ink")) == ["carla", "sergio"]
    expect pieces_on(tab) == "2|1,800 mm|2|2,940 mm|24|1,760 mm"
    expect tab.texts(css(".marks li:first-child, .marks li:last-child")) == ["99", "2,822"]
  })
}

test "saving either form untouched changes nothing in an old order" with test_tabs {
  with_old_order(scene => {
    Shop { owner, id, .. } = scene
    before = shop.look(owner, id)
    tab = owner.open_tab("/orders/{id}/{each("measure", "design")}")
    tab.click("Save")
    expect tab.address() == "/orders/{id}" and tab.is_visible("Ready to cut")
    expect shop.look(owner, id) == before
    expect owner.send(Server.history.list(id)).size == 5
  })
}

test "an old order hangs left inward, and its rise is for that way alone" with test_tabs {
  with_old_order(scene => {
    tab = scene.smith.open_tab("/orders/{scene.id}")
    expect tab.texts(css(".figures dd"))[..8]
      == ["3,000 mm", "40 mm"] + List.filled(5, Text("not measured")) + ["left inward"]
    expect tab.texts(css("li:nth-child(4) .change"))
      == ["Opening width: 3,000 mm", "Rise for left inward: 40 mm"]

    tab.click("Change design")
    choose(tab, :pair_inward)
    tab.click("Save")
    expect tab.is_visible("To measure") and tab.count(css(".ink")) == 0

    // The data now has rows from both releases.
    scenarios.kill()
    scenarios.start([])
    expect shop.stage(scene.smith, scene.id) is :to_measure
    expect scene.smith.send(Server.history.list(scene.id))[1].event == :measured(none, gentle_slope)
  })
}

test "going back to an old entry restores its one rise, and its leaf on the left post" {
  with_old_order(scene => {
    Shop { owner, id, .. } = scene

    // Every scene numbers its calls alike, and the data remembers the old scene's for a day.
    scenarios.wait(25h)
    shop.measure(owner, id, shop.steep_driveway)
    shop.design(owner, id, hung(thin_bars, :pair_outward))
    shop.go_back(owner, id, shop.first_design)
    shown = shop.look(owner, id)
    expect shown.opening == gentle_slope and shown.design == thin_bars and shown.stage is :to_sign
  })
}
