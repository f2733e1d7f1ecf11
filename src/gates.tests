import tasks
import server/scenarios
import ../share/gate { Design, hung, one_rise, plain_bars, sloping }
import ../share/hanging { Rises }
import ./account { joined }
import ./main { play }
import ./shop

with scenarios

test "the installer measures, and then the smith designs" {
  play(() => {
    shop.Shop { installer, smith, customer, id, .. } = shop.with_request()
    expect shop.design(smith, id, plain_bars) fails e and e.message.contains("measured first")
    shop.measure(installer, id, sloping)
    shop.design(smith, id, plain_bars)
    shown = shop.look(customer, id)
    expect shown.opening == sloping and shown.design == plain_bars and shown.revision == 2
  })
}

test "nobody does another's job, and a stranger is told that there's no such order" {
  play(() => {
    shop.Shop { installer, smith, customer, id, .. } = shop.with_plain_bars()
    expect shop.measure(smith, id, sloping) fails e and e.kind is :forbidden
    expect shop.measure(customer, id, sloping) fails e and e.kind is :forbidden
    expect shop.design(installer, id, plain_bars) fails e and e.kind is :forbidden
    expect shop.design(customer, id, plain_bars) fails e and e.kind is :forbidden
    expect shop.look(joined("diego"), id) fails e and e.kind is :not_found
  })
}

// The types can't hold these, so each is made by changing the text of a call that's accepted.
test "the server refuses blank rises, a rise of 2,001, and a center gap that doesn't fit" {
  play(() => {
    shop.Shop { owner, id, .. } = shop.with_plain_bars()
    before = shop.look(owner, id)
    remeasured = Opening { ..sloping, rises: Rises { right_outward: 77 } }
    measuring = owner.new_call(shop.measuring(before, remeasured))
    pair = Design { ..hung(plain_bars, :pair_inward), center_gap: 25 }
    designing = owner.new_call(shop.designing(before, pair))
    (call, good, bad) = each(
      (measuring, `"right_outward":77`, ""),
      (measuring, `"right_outward":77`, `"left_inward":60,"right_outward":2001`),
      (designing, `"center_gap":25`, `"center_gap":0`),
      (designing, `"center_gap":25`, `"center_gap":101`),
      (designing, `"center_gap":25`, `"center_gap":null`),
    )

    expect scenarios.Call { ..call, body: call.body.replace(good, bad) }.send().status() == 400
    expect shop.look(owner, id) == before
    expect call.send().status() == 200
  })
}

test "one leaf is saved with no center gap, whatever its form held" {
  play(() => {
    shop.Shop { smith, id, .. } = shop.with_plain_bars()
    entered = DesignEntry { ..DesignEntry.of(plain_bars), way: :right_inward, center_gap: 25 }
    change = shop.change_of(shop.look(smith, id).counted_design, some(entered))
    _ = smith.send(Server.gates.design(id, change))
    expect shop.look(smith, id).design == Design { ..plain_bars, way: :right_inward }
  })
}

test "of two people who measure at once, one is refused, and the other's numbers are saved" {
  play(() => {
    shop.Shop { installer, owner, id, .. } = shop.with_request()
    shown = shop.look(owner, id)
    simulate(only: [], () => {
      people = [copy installer, copy owner]
      replies = tasks.map_index(2, i => {
        opening = Opening { width: 3_000, rises: one_rise(i) }
        people[i].post_call(shop.measuring(shown, opening))
      })

      expect replies.count(reply => reply.status() == 200) == 1
      expect shop.look(owner, id).opening?.rises.left_inward
        == replies.find_where(reply => reply.status() == 200)
    })
  })
}
