import tasks
import server/scenarios { kill, start }
import ../share/gate { Design, Opening, one_rise, plain_bars, sloping }
import ./account { joined }
import ./intake
import ./main { play }
import ./order { Stage }
import ./shop { Shop, design, driveway, measure, sign, stage, stamp }

with scenarios

test "a gate is approved when both have signed, in either order, and stays so after a restart" {
  play(() => {
    Shop { customer, smith, id, .. } = shop.with_plain_bars()
    expect stage(customer, id) is :to_sign
    if each(true, false) {
      sign(customer, id, :customer)
      expect stage(customer, id) is :awaiting_smith
      sign(smith, id, :smith)
    } else {
      sign(smith, id, :smith)
      expect stage(customer, id) is :awaiting_customer
      sign(customer, id, :customer)
    }

    kill()
    start([])
    expect stage(customer, id) is :approved
  })
}

test "changing any number by a millimeter cancels both signatures, and undoing it doesn't help" {
  play(() => {
    Shop { installer, smith, id, .. } = shop.with_plain_bars_signed()
    match each(0..7) {
      0 => measure(installer, id, Opening { ..sloping, width: 3_001 })
      1 => measure(installer, id, Opening { ..sloping, rises: one_rise(59) })
      2 => design(smith, id, Design { ..plain_bars, height: 1_801 })
      3 => design(smith, id, Design { ..plain_bars, clearance: 86 })
      4 => design(smith, id, Design { ..plain_bars, bar_width: 26 })
      5 => design(smith, id, Design { ..plain_bars, largest_gap: 111 })
      else => design(smith, id, Design { ..plain_bars, side_gap: 11 })
    }

    expect stage(smith, id) is :to_sign
    measure(installer, id, sloping)
    design(smith, id, plain_bars)
    expect stage(smith, id) is :to_sign
  })
}

test "saving the same numbers keeps the signatures" {
  play(() => {
    Shop { installer, smith, id, .. } = shop.with_plain_bars_signed()
    measure(installer, id, sloping)
    design(smith, id, plain_bars)
    expect stage(smith, id) is :approved
  })
}

test "a gate can't be signed before it's designed, or if it would touch the ground" {
  play(() => {
    Shop { customer, installer, smith, id, .. } = shop.with_request()
    expect sign(customer, id, :customer) fails e and e.message.contains("no design")
    measure(installer, id, Opening { ..sloping, rises: one_rise(85) })
    design(smith, id, plain_bars)
    expect stage(smith, id) is :to_redesign
    expect sign(customer, id, :customer) fails e and e.message.contains("hit the ground")
    expect sign(smith, id, :smith) fails e and e.message.contains("hit the ground")
  })
}

test "a screen that's out of date can't sign" {
  play(() => {
    Shop { customer, smith, id, .. } = shop.with_plain_bars()
    seen = stamp(customer, id)
    design(smith, id, Design { ..plain_bars, height: 900 })
    expect customer.send(Server.signing.sign(seen, :customer)) fails e
      and e.code == "changed_elsewhere"
  })
}

test "nobody signs for someone else, or over another smith's signature" {
  play(() => {
    Shop { customer, installer, smith, owner, id } = shop.with_plain_bars()
    expect sign(owner, id, :customer) fails e and e.kind is :forbidden
    expect sign(customer, id, :smith) fails e and e.kind is :forbidden
    expect sign(installer, id, :smith) fails e and e.kind is :forbidden
    expect joined("diego").send(Server.signing.sign(stamp(smith, id), :customer)) fails e
      and e.kind is :not_found

    sign(smith, id, :smith)
    expect sign(owner, id, :smith) fails e and e.message.contains("already been signed")
  })
}

test "a smith who orders a gate needs another smith's signature" {
  play(() => {
    Shop { smith, owner, .. } = shop.with_request()
    id = smith.send(Server.intake.request(driveway))
    measure(owner, id, sloping)
    design(smith, id, plain_bars)
    expect sign(smith, id, :smith) fails e and e.message.contains("another smith")
    sign(smith, id, :customer)
    sign(owner, id, :smith)
    expect stage(smith, id) is :approved
  })
}

test "only its signer takes a signature back, and only until the other has signed" {
  play(() => {
    Shop { customer, smith, id, .. } = shop.with_plain_bars()
    taking_back = Server.signing.take_back(stamp(customer, id), :customer)
    sign(customer, id, :customer)
    expect smith.send(taking_back) fails e and e.kind is :forbidden
    customer.send(taking_back)
    expect stage(customer, id) is :to_sign

    sign(customer, id, :customer)
    sign(smith, id, :smith)
    too_late = Server.signing.take_back(stamp(customer, id), :customer)
    expect customer.send(too_late) fails e and e.message.contains("cutting may have begun")
  })
}

test "if both sign just as the opening is measured again, neither signature is left" {
  play(() => {
    Shop { customer, installer, smith, id, .. } = shop.with_plain_bars()
    seen = stamp(customer, id)
    widening = shop.measuring(shop.look(installer, id), Opening { ..sloping, width: 3_200 })
    simulate(only: [], () => {
      _ = tasks.map_index(3, i => match i {
        0 => customer.post_call(Server.signing.sign(seen, :customer))
        1 => installer.post_call(widening)
        else => smith.post_call(Server.signing.sign(seen, :smith))
      })

      expect stage(customer, id) is :to_sign
    })
  })
}

test "a crash or a failing disk never leaves signatures on a new measurement" {
  set_time_limit(5m)
  play(() => {
    Shop { installer, id, .. } = shop.with_plain_bars_signed()
    widening = shop.measuring(shop.look(installer, id), Opening { ..sloping, width: 3_200 })
    has_failed = simulate(() => installer.send(widening) fails _)
    shown = shop.look(installer, id)
    if shown.opening == sloping {
      expect shown.stage is :approved and has_failed
    } else {
      expect shown.stage is :to_sign and shown.opening?.width == 3_200
    }
  })
}

test "if a signature is taken back just as the other is added, only one of them happens" {
  play(() => {
    Shop { customer, smith, id, .. } = shop.with_plain_bars()
    sign(customer, id, :customer)
    seen = stamp(customer, id)
    simulate(only: [], () => {
      replies = tasks.map_index(2, i => match i {
        0 => customer.post_call(Server.signing.take_back(seen, :customer))
        else => smith.post_call(Server.signing.sign(seen, :smith))
      })

      is_taken_back = replies[0].status() == 200
      expect replies[1].status() == if is_taken_back { 400 } else { 200 }
      expect stage(smith, id) == if is_taken_back { Stage.to_sign } else { :approved }
    })
  })
}
