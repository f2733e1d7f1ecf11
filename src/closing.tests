import tasks
import server/scenarios
import ../share/gate { Opening, one_rise, plain_bars, sloping }
import ./cutting
import ./main { play }
import ./order { Stage }
import ./shop { Shop, design, measure, sign, stage, stamp }

with scenarios

test "only an approved gate is marked as installed, and only by an installer" {
  play(() => {
    Shop { customer, installer, smith, id, .. } = shop.with_plain_bars()
    installing = Server.closing.mark_installed(stamp(installer, id))
    sign(customer, id, :customer)
    expect installer.send(installing) fails e and e.message.contains("both have signed")
    sign(smith, id, :smith)
    expect smith.send(installing) fails e and e.kind is :forbidden
    expect customer.send(installing) fails e and e.kind is :forbidden
    installer.send(installing)
    expect stage(customer, id) is :installed
  })
}

test "an installed gate can't be changed, and keeps its signatures when it's reopened" {
  play(() => {
    Shop { installer, smith, id, .. } = shop.with_plain_bars_signed()
    seen = stamp(smith, id)
    installer.send(Server.closing.mark_installed(seen))
    expect measure(installer, id, Opening { ..sloping, rises: one_rise(0) }) fails e
      and e.message.contains("closed")
    expect smith.send(Server.closing.cancel(seen)) fails e and e.message.contains("closed")
    expect installer.send(Server.closing.reopen(seen)) fails e and e.kind is :forbidden
    smith.send(Server.closing.reopen(seen))
    expect stage(smith, id) is :reopened_after_installation
    expect smith.send(Server.closing.reopen(stamp(smith, id))) fails e
      and e.message.contains("already open")
  })
}

test "a canceled order loses its signatures, and can't be signed until it's reopened" {
  play(() => {
    Shop { customer, installer, smith, id, .. } = shop.with_plain_bars_signed()
    canceling = Server.closing.cancel(stamp(smith, id))
    expect customer.send(canceling) fails e and e.kind is :forbidden
    expect installer.send(canceling) fails e and e.kind is :forbidden
    smith.send(canceling)
    expect sign(customer, id, :customer) fails e and e.message.contains("closed")
    expect design(smith, id, plain_bars) fails e and e.message.contains("closed")
    smith.send(Server.closing.reopen(stamp(smith, id)))
    expect stage(customer, id) is :to_sign

    // A copy of the first request that arrives late doesn't undo the reopening.
    expect smith.send(canceling) fails e and e.code == "changed_elsewhere"
  })
}

test "if an order is canceled just as it's marked as installed, only one of them happens" {
  play(() => {
    Shop { installer, smith, id, .. } = shop.with_plain_bars_signed()
    seen = stamp(smith, id)
    simulate(only: [], () => {
      replies = tasks.map_index(2, i => match i {
        0 => installer.post_call(Server.closing.mark_installed(seen))
        else => smith.post_call(Server.closing.cancel(seen))
      })

      (is_installed, is_canceled) = (replies[0].status() == 200, replies[1].status() == 200)
      sheet = smith.send(Server.cutting.sheet(id))
      expect is_installed != is_canceled and (sheet.list is none) == is_canceled
      expect sheet.order.stage == if is_installed { Stage.installed } else { :canceled }
    })
  })
}

test "a request that arrives late doesn't close an order that has since been reopened" {
  play(() => {
    Shop { installer, owner, smith, id, .. } = shop.with_plain_bars_signed()
    installing = Server.closing.mark_installed(stamp(installer, id))
    owner.send(installing)
    smith.send(Server.closing.reopen(stamp(smith, id)))
    expect installer.send(installing) fails e and e.code == "changed_elsewhere"
    expect stage(smith, id) is :reopened_after_installation
  })
}
