// The calls that go back to an earlier version. screens/going_back.tests has the page's side.
import tasks
import server/scenarios
import ../share/gate { Design, Gate, Opening, hung, one_rise }
import ./account { joined }
import ./history { Event }
import ./main { play }
import ./order_book { ShownOrder }
import ./shop { Shop, first_design, go_back, stamp, thin_bars, two_rises }
import ./signing

with scenarios

const taller = Design { ..thin_bars, height: 2_000 }
const wider = Opening { ..two_rises, width: 3_300 }

fn shown(at: Shop) -> ShownOrder { shop.look(at.owner, at.id) }

fn events(at: Shop) -> List<Event> {
  at.owner.send(Server.history.list(at.id)).map(it => it.event)
}

test "going back restores every number in one revision, and it can be undone the same way" {
  play(() => {
    scene = shop.with_thin_bars_and_two_rises()
    Shop { owner, id, .. } = scene
    first = Gate { opening: two_rises, design: thin_bars }
    other = Gate {
      opening: Opening { width: 4_000, rises: one_rise(7) },
      design: hung(
        Design { height: 900, clearance: 9, bar_width: 12, largest_gap: 70, side_gap: 4 },
        :pair_outward,
      ),
    }

    shop.measure(owner, id, other.opening)
    shop.design(owner, id, other.design)
    before = events(scene)
    go_back(owner, id, first_design)
    expect shown(scene).opening == two_rises and shown(scene).design == thin_bars
    expect shown(scene).revision == 5

    scenarios.kill()
    scenarios.start([])
    go_back(owner, id, 4)
    expect shown(scene).opening == other.opening and shown(scene).design == other.design
    expect shown(scene).revision == 6 and shown(scene).stage is :to_measure
    expect events(scene) == before + [:went_back(other, first), :went_back(first, other)]
  })
}

test "a smith can't change the measurements by going back, nor an installer the design" {
  play(() => {
    scene = shop.with_thin_bars_and_two_rises()
    Shop { installer, smith, id, .. } = scene
    (opening, chosen, person, needed) = each(
      (wider, thin_bars, smith, "an installer or an owner"),
      (two_rises, taller, installer, "a smith or an owner"),
      (wider, taller, smith, "an owner"),
      (wider, taller, installer, "an owner"),
    )

    shop.measure(installer, id, opening)
    shop.design(smith, id, chosen)
    shop.both_sign(scene)
    before = (shown(scene), events(scene))
    expect go_back(person, id, first_design) fails e
      and e.kind is :forbidden
      and e.message.ends_with("it takes {needed}.")
    expect (shown(scene), events(scene)) == before
  })
}

test "a request for an entry that didn't change the gate, or isn't there, is refused" {
  play(() => {
    scene = shop.with_thin_bars_and_two_rises()
    shop.both_sign(scene)
    scene.customer.send(Server.history.write(scene.id, "Taller, please."))
    shop.design(scene.smith, scene.id, taller)
    before = (shown(scene), events(scene))
    for place in [Int.min_value(), -1, 0, 1, 3, 4, 5, 7, 8, Int.max_value()] {
      expect go_back(scene.owner, scene.id, place) fails e and e.message.contains("no gate")
    }

    expect (shown(scene), events(scene)) == before
  })
}

test "a stranger who tries to go back is told that there's no such order" {
  play(() => {
    Shop { smith, id, .. } = shop.with_thin_bars_and_two_rises()
    shop.design(smith, id, taller)
    expect joined("diego").send(Server.gates.go_back(stamp(smith, id), first_design)) fails e
      and e.kind is :not_found
  })
}

test "going back is refused after a new revision, even one with the numbers that were seen" {
  play(() => {
    scene = shop.with_thin_bars_and_two_rises()
    Shop { smith, id, .. } = scene
    shop.design(smith, id, taller)
    late = Server.gates.go_back(stamp(smith, id), first_design)
    shop.design(smith, id, thin_bars)
    shop.design(smith, id, taller)
    expect smith.send(late) fails e and e.code == "changed_elsewhere"
    expect shown(scene).revision == 5
  })
}

test "if two go back just as a third signs and a fourth redesigns, no change is lost" {
  play(() => {
    scene = shop.with_thin_bars_and_two_rises()
    Shop { customer, installer, smith, owner, id } = scene
    shop.design(smith, id, taller)
    shop.measure(installer, id, wider)
    seen = stamp(owner, id)
    thicker = Design { ..taller, bar_width: 25 }
    redesigning = shop.designing(shown(scene), thicker)
    simulate(only: [], () => {
      replies = tasks.map_index(4, i => match i {
        0 => owner.post_call(Server.gates.go_back(seen, first_design))
        1 => installer.post_call(Server.gates.go_back(seen, first_design + 1))
        2 => smith.post_call(redesigning)
        else => customer.post_call(Server.signing.sign(seen, :customer))
      })

      now = shown(scene)
      expect now.customer_signature is none
      expect (now.opening, now.design, now.revision) == match replies[..3].map(it => it.status()) {
        [200, 400, 400] => (some(two_rises), some(thin_bars), 5)
        [400, 400, 200] => (some(wider), some(thicker), 5)

        // The installer left the design as the smith saw it, so the smith's follows.
        [400, 200, 200] => (some(two_rises), some(thicker), 6)
        else => panic("no order of the calls gives those replies")
      }
    })
  })
}

test "a crash or a failing disk leaves all of going back, or none of it" {
  set_time_limit(5m)
  play(() => {
    scene = shop.with_thin_bars_and_two_rises()
    Shop { owner, id, .. } = scene
    shop.measure(owner, id, wider)
    shop.design(owner, id, taller)
    shop.both_sign(scene)
    (before, entry_count) = (shown(scene), events(scene).size)
    request = Server.gates.go_back(stamp(owner, id), first_design)
    has_failed = simulate(() => owner.send(request) fails _)
    now = shown(scene)
    if now == before {
      expect has_failed and events(scene).size == entry_count
    } else {
      expect now.opening == two_rises and now.design == thin_bars and now.stage is :to_sign
      expect now.revision == 5 and events(scene).size == entry_count + 2
    }
  })
}
