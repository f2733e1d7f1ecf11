import test_tabs { css, open_tab }
import server/scenarios { becomes_true, wait }
import /share/gate { Design, Opening, one_rise, plain_bars, sloping }
import ../account { sign_in_by_form }
import ../history
import ../main { play }
import ../shop { Shop, thin_bars }
import ./page { decide, pieces_on, standing_on }

with scenarios

test "two people sign on their own screens, and see a new measurement cancel that" with test_tabs {
  play(() => {
    Shop { customer, installer, smith, id, .. } = shop.with_plain_bars()
    (home, forge) = (customer.open_tab("/orders/{id}"), smith.open_tab("/orders/{id}"))
    expect not installer.open_tab("/orders/{id}").is_visible("Sign this gate")
    home.click("Sign this gate")
    forge.click("Sign this gate")
    expect home.has_text(css("dialog"), "1,800 mm high, for an opening 3,000 mm wide")
    home.click("Sign")
    forge.click("Sign")
    expect becomes_true(15s, () => home.is_visible("Ready to cut"))
    expect home.texts(css(".customer .ink")) == ["carla"]
      and home.texts(css(".smith .ink")) == ["sergio"]
    expect not home.is_visible("Take back")

    shop.measure(installer, id, Opening { ..sloping, rises: one_rise(100) })
    expect becomes_true(15s, () => home.is_visible("Revision 3"))
    expect home.count(css(".ink")) == 0 and not home.is_visible("Sign this gate")
  })
}

test "a design that changes while the customer is deciding isn't signed" with test_tabs {
  play(() => {
    Shop { customer, smith, id, .. } = shop.with_plain_bars()
    tab = customer.open_tab("/orders/{id}")
    tab.click("Sign this gate")
    is_on_its_way = each(true, false)
    if is_on_its_way {
      tab.set_network(:late_request(5s))
      tab.click("Sign")
    }

    shop.design(smith, id, Design { ..plain_bars, height: 900 })
    wait(20s)
    if not is_on_its_way { tab.click("Sign") }
    expect tab.screen().contains("changed since") and shop.stage(smith, id) is :to_sign
  })
}

test "a signature is recorded once whatever the network does, and can be taken back"
    with test_tabs {
  play(() => {
    Shop { customer, id, .. } = shop.with_plain_bars()
    tab = customer.open_tab("/orders/{id}")
    tab.click("Sign this gate")
    tab.set_network(each(:lost_request(1), :lost_reply(1), :repeat(5s)))
    tab.click("Sign")
    wait(45s)
    expect customer.send(Server.history.list(id)).count(entry => entry.event is :signed(_, _)) == 1
    tab.set_network(:ok)
    tab.click("Take back")
    expect shop.stage(customer, id) is :to_sign
  })
}

test "a signature that was taken back isn't put back by a request that arrives late"
    with test_tabs {
  play(() => {
    Shop { customer, smith, id, .. } = shop.with_plain_bars()
    phone = customer.open_tab("/orders/{id}")
    phone.click("Sign this gate")
    phone.set_network(:late_request(50s))
    phone.click("Sign")
    phone.close()

    laptop = open_tab("/orders/{id}", browser: "laptop")
    sign_in_by_form(laptop, "carla", "a-password")
    laptop.click("Sign this gate")
    laptop.click("Sign")
    laptop.click("Take back")
    shop.sign(smith, id, :smith)
    wait(1m)
    expect shop.stage(smith, id) is :awaiting_customer
  })
}

test "a smith's signature stands after he's disabled or made an installer" with test_tabs {
  play(() => {
    Shop { customer, smith, owner, id, .. } = shop.with_thin_bars()
    shop.sign(smith, id, :smith)
    choice = each("Disable", "Installer")
    decide(owner.open_tab("/people"), "sergio", choice)
    expect shop.design(smith, id, thin_bars) fails e
      and if choice == "Disable" { e.kind is :signed_out } else { e.kind is :forbidden }

    tab = customer.open_tab("/orders/{id}")
    tab.click("Sign this gate")
    tab.click("Sign")
    expect standing_on(tab) == "Ready to cut, Revision 2"
    expect tab.texts(css(".ink")) == ["carla", "sergio"]
    tab.click("Cutting list")
    expect pieces_on(tab) == "2|1,800 mm|2|2,940 mm|24|1,760 mm"
    expect tab.screen().contains("Take 10 lengths")
  })
}
