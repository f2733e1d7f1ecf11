import server/scenarios
import ../share/gate { Design, Opening, one_rise, plain_bars, sloping }
import ./account { joined }
import ./closing
import ./main { play }
import ./shop { Shop }

with scenarios

test "there's a cutting list only while both signatures stand" {
  play(() => {
    Shop { customer, installer, smith, id, .. } = shop.with_plain_bars()
    listing = Server.cutting.sheet(id)
    shop.sign(smith, id, :smith)
    expect smith.send(listing).list is none
    shop.sign(customer, id, :customer)
    expect smith.send(listing).list is some(issued)
      and issued.cuts == [
        Cut { part: :outer_bar, quantity: 2, length: 1_800 },
        Cut { part: :rail, quantity: 2, length: 2_930 },
        Cut { part: :inner_bar, quantity: 21, length: 1_750 },
      ]
    expect joined("diego").send(listing) fails e and e.kind is :not_found

    if each(true, false) {
      shop.measure(installer, id, Opening { ..sloping, rises: one_rise(0) })
    } else {
      smith.send(Server.closing.cancel(shop.stamp(smith, id)))
    }

    expect smith.send(listing).list is none
  })
}

test "a gate that's just a frame has no inner bars to cut or mark" {
  play(() => {
    Shop { customer, owner, id, .. } = shop.with_request()
    shop.measure(owner, id, Opening { ..sloping, width: 400 })
    shop.design(owner, id, Design { ..plain_bars, largest_gap: 330 })
    shop.sign(owner, id, :smith)
    shop.sign(customer, id, :customer)
    issued = owner.send(Server.cutting.sheet(id)).list else panic("both have signed")
    expect issued.cuts.map(cut => cut.length) == [1_800, 330] and issued.marks.is_empty()
  })
}
