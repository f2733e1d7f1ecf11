import server/scenarios
import ../share/gate { Opening, one_rise, sloping }
import ./closing
import ./main { play }
import ./shop { Shop, mails_after }

with scenarios

test "a customer is mailed when the smith has signed first, but not if she has" {
  play(() => {
    Shop { customer, installer, smith, id, .. } = shop.with_plain_bars()
    expect mails_after(id, () => shop.sign(smith, id, :smith)) == 1
    expect mails_after(id, () => shop.measure(installer, id, Opening {
      ..sloping,
      rises: one_rise(0),
    })) == 0

    expect mails_after(id, () => shop.sign(customer, id, :customer)) == 0
    expect mails_after(id, () => shop.sign(smith, id, :smith)) == 0
  })
}

test "a customer is mailed when her signature is canceled" {
  play(() => {
    Shop { installer, smith, id, .. } = shop.with_plain_bars_signed()
    if each(true, false) {
      expect mails_after(id, () => shop.measure(installer, id, Opening {
        ..sloping,
        rises: one_rise(0),
      })) == 1
    } else {
      expect mails_after(id, () => smith.send(Server.closing.cancel(shop.stamp(smith, id)))) == 1
    }
  })
}
