// Choosing the way that a gate hangs.
import test_tabs { css }
import server/scenarios
import /share/gate { Design, Opening, hung }
import /share/hanging { Rises, Way }
import ../main { play }
import ../order { Details }
import ../shop { Shop, hidalgo, steep_driveway, thin_bars }
import ../signing
import ./page { choose, drawn, gaps_between, pieces_on }

with scenarios

test "the smith's form shows each measured rise, and starts with left inward" with test_tabs {
  play(() => {
    Shop { installer, smith, id, .. } = shop.with_request()
    rises = Rises { left_outward: 0, right_inward: 20, pair_outward: 170 }
    shop.measure(installer, id, Opening { width: 3_000, rises })
    tab = smith.open_tab("/orders/{id}/design")
    expect tab.texts(css(".ways .rise"))
      == ["not measured", "0 mm", "20 mm", "not measured", "not measured", "170 mm"]
    expect tab.is_checked(css("input[value=left_inward]"))
    expect tab.has_text(css(".verdict"), "The rise for left inward is missing.")
    choose(tab, :right_inward)
    expect tab.is_visible("It clears the ground by 10 mm.")
  })
}

test "a way that isn't measured is saved, but can't be signed until it is" with test_tabs {
  play(() => {
    Shop { customer, installer, smith, id, .. } =
      shop.with_gate(steep_driveway, Design { ..thin_bars, way: :right_inward, clearance: 400 })
    book = smith.open_tab("/?pile=measure")
    expect book.texts(css("tbody .badge")) == ["To measure"]

    tab = customer.open_tab("/orders/{id}")
    expect tab.screen().contains("The rise for right inward is missing.")
    expect not tab.screen().contains("the ground") and tab.count(css(".swing-view")) == 0
    expect tab.count(css(".bar")) > 0 and not tab.is_visible("Sign this gate")
    expect shop.sign(customer, id, :customer) fails e and e.message.contains("is missing")
    expect shop.sign(smith, id, :smith) fails e and e.message.contains("is missing")
    moved = Details { ..hidalgo, address: "Juárez 80" }
    expect shop.correct(customer, id, moved) fails e and e.kind is :forbidden
    measured = Opening {
      ..steep_driveway,
      rises: Rises { ..steep_driveway.rises, right_inward: 390 },
    }

    expect shop.measure(smith, id, measured) fails e and e.kind is :forbidden

    phone = installer.open_tab("/orders/{id}")
    phone.click("Measure the opening")
    phone.type("Rise for right inward", "390")
    phone.click("Save")
    expect phone.is_visible("To sign") and phone.is_visible("Revision 3")
    expect phone.is_visible("It clears the ground by 10 mm.")
    expect phone.texts(css(".swing-view text")) == ["400 mm", "+390 mm"]
  })
}

const sidewalk = "This gate opens over the sidewalk."
const room_under = "This clearance leaves more room under the gate than between its bars."

test "each way is checked against its own rise, and warnings don't stop signing" with test_tabs {
  play(() => {
    (way, clearance, verdict, warning): (Way, Int, Str, Str) = each(
      (:left_inward, 190, "It would hit the ground, which rises 340 mm", room_under),
      (:pair_inward, 170, "It would hit the ground, which rises 170 mm", room_under),
      (:pair_inward, 171, "It clears the ground by only 1 mm.", room_under),
      (:pair_inward, 190, "It clears the ground by 20 mm.", room_under),
      (:pair_outward, 100, "It clears the ground by 100 mm.", sidewalk),
    )
    scene = shop.with_gate(steep_driveway, Design { ..hung(thin_bars, way), clearance })
    tab = scene.customer.open_tab("/orders/{scene.id}")
    expect tab.texts(css(".verdict")) is [ground, other]
      and ground.starts_with(verdict)
      and other == warning
    if verdict.contains("hit") {
      expect tab.is_visible("To redesign")
      expect shop.both_sign(scene) fails e and e.message.contains("hit the ground")
    } else {
      shop.both_sign(scene)
      expect shop.stage(scene.smith, scene.id) is :approved
    }
  })
}

test "the smith is warned as they choose an outward way or too high a clearance" with test_tabs {
  play(() => {
    Shop { smith, id, .. } = shop.with_gate(steep_driveway, thin_bars)
    tab = smith.open_tab("/orders/{id}/design")
    for way in Way.all {
      choose(tab, way)
      expect tab.is_visible(sidewalk) == way.name.ends_with("outward")
    }

    expect not tab.is_visible(room_under)
    tab.type("Ground clearance", "101")
    expect tab.is_visible(room_under)
  })
}

test "changing only the way cancels both signatures, and turns the drawing around" with test_tabs {
  play(() => {
    scene = shop.with_request()
    Shop { customer, installer, smith, id, .. } = scene
    rises = Rises { left_inward: 40, right_inward: 40 }
    shop.measure(installer, id, Opening { width: 3_000, rises })
    shop.design(smith, id, thin_bars)
    shop.both_sign(scene)
    second = shop.stamp(customer, id)

    tab = smith.open_tab("/orders/{id}/design")
    expect drawn(tab, ".front-view .leaf", ".hinge") == [(-32, 11), (-32, 11)]
    choose(tab, :right_inward)
    tab.click("Save")
    expect tab.count(css(".ink")) == 0 and tab.is_visible("Revision 3")
    expect tab.texts(css("li:nth-child(2) .change"))
      == ["Way of hanging: left inward → right inward"]
    expect customer.send(Server.signing.sign(second, :customer)) fails e
      and e.code == "changed_elsewhere"

    shop.both_sign(scene)
    sheet = smith.open_tab("/orders/{id}/cutting-list")
    bars = drawn(sheet, ".leaf", ".bar")
    expect gaps_between(bars) == List.filled(15, 98) + List.filled(10, 99)
    expect bars[0] == (10, 30) and bars[25] == (2_970, 2_990)
    expect drawn(sheet, ".leaf", ".hinge") == [(2_989, 3_032), (2_989, 3_032)]
    expect sheet.has_text(css(".pieces"), "One leaf on the right post")
    expect not sheet.screen().contains("both leaves")
    expect pieces_on(sheet) == "2|1,800 mm|2|2,940 mm|24|1,760 mm"
    expect sheet.texts(css(".marks li:first-child, .marks li:last-child")) == ["99", "2,822"]
  })
}

test "the way is named on the order, where it's signed and on the list, in print too"
    with test_tabs {
  play(() => {
    Shop { customer, installer, smith, id, .. } = shop.with_request()
    (way, name, sentence): (Way, Str, Str) = each(
      (
        :left_inward,
        "left inward",
        "One leaf on the left post as seen from the street, opening inward.",
      ),
      (
        :left_outward,
        "left outward",
        "One leaf on the left post as seen from the street, opening outward.",
      ),
      (
        :right_inward,
        "right inward",
        "One leaf on the right post as seen from the street, opening inward.",
      ),
      (
        :right_outward,
        "right outward",
        "One leaf on the right post as seen from the street, opening outward.",
      ),
      (:pair_inward, "a pair inward", "A pair of leaves, one on each post, opening inward."),
      (:pair_outward, "a pair outward", "A pair of leaves, one on each post, opening outward."),
    )
    rises = Rises {
      left_inward: 0,
      left_outward: 0,
      right_inward: 0,
      right_outward: 0,
      pair_inward: 0,
      pair_outward: 0,
    }

    shop.measure(installer, id, Opening { width: 3_000, rises })
    shop.design(smith, id, hung(thin_bars, way))
    shop.sign(smith, id, :smith)
    tab = customer.open_tab("/orders/{id}")
    expect tab.texts(css(".figures dd")).has(name)
    expect tab.texts(css(".signatures .way")) == [sentence]
    tab.click("Sign this gate")
    expect tab.has_text(css("dialog"), sentence)
    tab.click("Sign")
    tab.click("Cutting list")
    expect tab.texts(css(".pieces .way, .signatures .way")) == [sentence, sentence]
    expect tab.count(css(".screen-only .way, .way.screen-only")) == 0
  })
}
