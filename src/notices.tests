import server/scenarios { checkpoint, last_as_reply, wait }
import ../share/gate { Opening, one_rise, sloping }
import ./closing
import ./main { play }
import ./shop { Shop }

with scenarios

// Returns how many mails Carla gets because of `step`. The last has to link to her order.
pub fn mails_after<E>(id: Str, step: fn() fails E) -> Int {
  since = checkpoint()
  step()
  wait(1m)
  mails = since.outgoing_calls("MAIL carla@example.com")
  if not mails.is_empty() {
    expect last_as_reply(mails).body.starts_with("https://app.example/orders/{id}")
  }

  mails.size
}

test "a customer is mailed when the smith has signed first, but not if she has" {
  play(() => {
    Shop { customer, installer, smith, id, .. } = shop.with_design()
    expect mails_after(id, () => shop.sign(smith, id, :smith)) == 1
    expect mails_after(id, () => shop.measure(installer, id, Opening {
      ..sloping,
      rises: one_rise(0),
    })) == 0

    expect mails_after(id, () => shop.sign(customer, id, :customer)) == 0
    expect mails_after(id, () => shop.sign(smith, id, :smith)) == 0
  })
}

test "a customer is mailed when her signature is canceled" {
  play(() => {
    Shop { installer, smith, id, .. } = shop.with_approval()
    if each(true, false) {
      expect mails_after(id, () => shop.measure(installer, id, Opening {
        ..sloping,
        rises: one_rise(0),
      })) == 1
    } else {
      expect mails_after(id, () => smith.send(Server.closing.cancel(shop.version(smith, id)))) == 1
    }
  })
}
