// The server starts on data folders that other releases saved.
import test_tabs { css }
import server/scenarios { TestClient }
import ../share/gate { hung }
import ./account { signed_in }
import ./closing
import ./cutting
import ./history
import ./main { play_on }
import ./order { Details }
import ./people { invited }
import ./roles { Role }
import ./screens/page { choose, pieces_on, press_entry, question_on, standing_on }
import ./shop { first_design, gentle_slope, hidalgo, stage, stamp, thin_bars, two_rises }

with scenarios

// Each is a folder in earlier_data/.
type Sample = canceled_with_signatures | before_ways | before_going_back

const saved_files: [(Str, [u8])] = embed "earlier_data/"

// The scene is given the owner, who is in every sample.
fn play_sample(sample: Sample, scene: fn(TestClient)) {
  files = saved_files.filter_map(((path, contents)) => {
    name = try path.strip_prefix("{sample.name}/")
    (Text("data/{name}"), contents)
  })

  play_on(files.map(it => (it.0[..], it.1)), () => scene(signed_in("admin")))
}

// ## canceled_with_signatures
// This build's rules would never let it save these rows. They're from commit e6364ca, changed so
// that `cancel` kept the signatures. Carla and an owner signed two orders like
// `shop.with_thin_bars`. One was then canceled, and the other had its address corrected and was
// installed.

const canceled_id = "4N98-8K9H"
const installed_id = "KMMV-6X3T"

test "nobody gets a cutting list for a canceled order that was saved with its signatures"
    with test_tabs {
  play_sample(:canceled_with_signatures, owner => {
    (person, _) = invited("ann", each(Role.installer, Role.smith, Role.owner))
    sheet = person.send(Server.cutting.sheet(canceled_id))
    expect sheet.order.stage is :canceled
    expect sheet.order.customer_signature is not none and sheet.order.smith_signature is not none
    expect sheet.list is none

    tab = owner.open_tab("/orders/{canceled_id}/cutting-list")
    expect tab.screen().contains("Don't cut.") and tab.count(css(".pieces")) == 0
  })
}

test "reopening such an order doesn't bring its cutting list back" {
  play_sample(:canceled_with_signatures, owner => {
    owner.send(Server.closing.reopen(stamp(owner, canceled_id)))
    expect owner.send(Server.cutting.sheet(canceled_id)).list is none
    expect stage(owner, canceled_id) is :to_sign
  })
}

test "a gate that an earlier release installed is remembered as installed" with test_tabs {
  play_sample(:canceled_with_signatures, owner => {
    tab = owner.open_tab("/orders/{installed_id}/cutting-list")
    expect tab.has_text(css(".alert"), "This gate was marked as installed.")
    owner.send(Server.closing.reopen(stamp(owner, installed_id)))
    expect stage(owner, installed_id) is :reopened_after_installation
  })
}

test "a correction that an earlier release saved reads as it did" with test_tabs {
  play_sample(:canceled_with_signatures, owner => {
    tab = owner.open_tab("/orders/{installed_id}")
    expect tab.texts(css(".timeline li:nth-child(2) p")) == ["Corrected the order's details."]
    expect tab.count(css("li:nth-child(2) .change")) == 0
  })
}

// ## before_ways
// Commit fc5694e saved this, when an opening had just one rise. It has one order, as
// `shop.with_thin_bars_signed` leaves it: 3,000 wide with a rise of 40, signed at revision 2.

const id = "VHCR-5NJ7"  // The next sample's order has the same one.

test "an old order keeps its revision, stage, signatures, list and history" with test_tabs {
  play_sample(:before_ways, _ => {
    customer = signed_in("carla")
    expect customer.send(Server.history.list(id)).map(it => it.event) == [
      :opened,
      :measured(none, gentle_slope),
      :designed(none, thin_bars),
      :signed(:customer, 2),
      :signed(:smith, 2),
    ]

    tab = customer.open_tab("/orders/{id}/cutting-list")
    expect tab.is_visible("Ready to cut") and tab.is_visible("Revision 2")
    expect tab.texts(css(".ink")) == ["carla", "sergio"]
    expect pieces_on(tab) == "2|1,800 mm|2|2,940 mm|24|1,760 mm"
    expect tab.texts(css(".marks li:first-child, .marks li:last-child")) == ["99", "2,822"]
  })
}

test "saving either form untouched changes nothing in an old order" with test_tabs {
  play_sample(:before_ways, owner => {
    before = shop.look(owner, id)
    tab = owner.open_tab("/orders/{id}/{each("measure", "design")}")
    tab.click("Save")
    expect tab.address() == "/orders/{id}" and tab.is_visible("Ready to cut")
    expect shop.look(owner, id) == before
    expect owner.send(Server.history.list(id)).size == 5
  })
}

test "an old order hangs left inward, and its rise is for that way alone" with test_tabs {
  play_sample(:before_ways, _ => {
    smith = signed_in("sergio")
    tab = smith.open_tab("/orders/{id}")
    expect tab.texts(css(".figures dd"))[..8]
      == ["3,000 mm", "40 mm"] + List.filled(5, Text("not measured")) + ["left inward"]
    expect tab.texts(css("li:nth-child(4) .change"))
      == ["Opening width: 3,000 mm", "Rise for left inward: 40 mm"]

    tab.click("Change design")
    choose(tab, :pair_inward)
    tab.click("Save")
    expect tab.is_visible("To measure") and tab.count(css(".ink")) == 0

    // The data now has rows from both releases.
    scenarios.kill()
    scenarios.start([])
    expect stage(smith, id) is :to_measure
    expect smith.send(Server.history.list(id))[1].event == :measured(none, gentle_slope)
  })
}

test "going back to an old entry restores its one rise, and its leaf on the left post" {
  play_sample(:before_ways, owner => {
    // Every scene numbers its calls alike, and the data remembers the old scene's for a day.
    scenarios.wait(25h)
    shop.measure(owner, id, shop.steep_driveway)
    shop.design(owner, id, hung(thin_bars, :pair_outward))
    shop.go_back(owner, id, first_design)
    shown = shop.look(owner, id)
    expect shown.opening == gentle_slope and shown.design == thin_bars and shown.stage is :to_sign
  })
}

// ## before_going_back
// Commit b4316ee saved this, before anyone could go back. After
// `shop.with_thin_bars_and_two_rises`, the smith changed the height to 2,000, and then the customer
// corrected the title from "Driveway" to "Garage".

test "a smith goes back to an entry that an earlier release saved, and the title stays"
    with test_tabs {
  play_sample(:before_going_back, _ => {
    smith = signed_in("sergio")
    tab = smith.open_tab("/orders/{id}")
    press_entry(tab, first_design)
    expect question_on(tab) == ["Gate height | 2,000 mm | 1,800 mm"]
    tab.click("Yes, go back")
    expect standing_on(tab) == "To sign, Revision 4"
    shown = shop.look(smith, id)
    expect shown.opening == two_rises and shown.design == thin_bars
    expect shown.details == Details { ..hidalgo, title: "Garage" }
  })
}
