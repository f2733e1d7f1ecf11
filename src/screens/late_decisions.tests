// A decision under People that's held up on the network, and arrives after its tab has closed.
import test_tabs { BrowserTab, css }
import server/scenarios { TestClient, anonymous, checkpoint, wait }
import ../account { joined, mailed_code, signed_in }
import ../intake
import ../main { play }
import ../order_book
import ../reset
import ../shop { Shop, hidalgo }
import ./page { decide, hold_up }

with scenarios

fn fill_in_invitation(tab: BrowserTab, email: Str, role: Str) {
  tab.click("Invite someone")
  tab.type("Their name", "Wendy")
  tab.type("Their email", email)
  tab.type("Their role", role)
}

test "a late invitation doesn't undo its withdrawal, and a new one works" with test_tabs {
  play(() => {
    (owner, start) = (signed_in("admin"), checkpoint())
    phone = owner.open_tab("/people", browser: "phone")
    fill_in_invitation(phone, each("wrong@example.com", "Wrong@Example.com"), "owner")
    hold_up(phone, "Invite")
    laptop = owner.open_tab("/people")
    fill_in_invitation(laptop, "wrong@example.com", "owner")
    laptop.click("Invite")
    first_code = mailed_code("wrong", start)
    decide(laptop, "wrong", "Withdraw the invitation")
    withdrawn = checkpoint()

    wait(1m)
    expect laptop.count(css("tbody tr")) == 1 and withdrawn.outgoing_calls("MAIL").is_empty()
    expect anonymous().send(Server.reset.set_password(first_code, "a-password")) fails _

    fill_in_invitation(laptop, "wrong@example.com", "customer")
    laptop.click("Invite")
    expect laptop.texts(css("tbody tr:last-child > *")).join("|")
      == "Wendy|wrong@example.com|Customer Invited|"
    anonymous().send(Server.reset.set_password(mailed_code("wrong", withdrawn), "a-password"))
    expect signed_in("wrong").send(Server.account.me()).role is :customer
  })
}

fn hold_up_decision(owner: TestClient, name: Str, choice: Str) {
  phone = owner.open_tab("/people", browser: "phone")
  phone.click("Manage {name}@example.com")
  hold_up(phone, choice)
}

test "a late request doesn't undo a demotion" with test_tabs {
  play(() => {
    Shop { customer, owner, id, .. } = shop.with_request()
    _ = joined("diego").send(Server.intake.request(hidalgo))
    hold_up_decision(owner, "carla", "Owner")
    laptop = owner.open_tab("/people")
    if each(true, false) { decide(laptop, "carla", "Owner") }
    decide(laptop, "carla", "Customer")

    wait(1m)
    expect customer.send(Server.account.me()).role is :customer
    expect customer.send(Server.order_book.list()).map(it => it.id) == [id]
  })
}

test "a late Enable doesn't let someone back in, and a late Disable doesn't lock them out"
    with test_tabs {
  play(() => {
    Shop { owner, .. } = shop.with_request()
    laptop = owner.open_tab("/people")
    decide(laptop, "ivan", "Disable")
    (name, late, last) = each(("ivan", "Enable", "Disable"), ("sergio", "Disable", "Enable"))
    hold_up_decision(owner, name, late)
    decide(laptop, name, late)
    decide(laptop, name, last)

    wait(1m)
    reply = anonymous().post_call(Server.account.sign_in("{name}@example.com", "a-password"))
    expect reply.contains("disabled") == (last == "Disable")
    expect (reply.status() == 200) == (last == "Enable")
  })
}

test "of two decisions that one tab makes on a slow network, the last stands" with test_tabs {
  play(() => {
    Shop { customer, owner, .. } = shop.with_request()
    tab = owner.open_tab("/people")
    tab.set_network(each(:late_request(5s), :late_reply(5s)))
    decide(tab, "carla", "Owner")
    wait(1s)
    decide(tab, "carla", "Smith")
    if each(false, true) { tab.type("Search", "ivan") }  // Her menu goes while it's waiting.
    wait(1m)
    expect customer.send(Server.account.me()).role is :smith
  })
}

test "someone whose request is overtaken is told, and can make it again" with test_tabs {
  play(() => {
    Shop { customer, owner, .. } = shop.with_request()
    (phone, laptop) = (owner.open_tab("/people", browser: "phone"), owner.open_tab("/people"))
    phone.set_network(:late_request(5s))
    decide(phone, "carla", "Owner")
    decide(laptop, "carla", "Smith")
    wait(15s)
    expect phone.screen().contains("this has changed since you saw it")
    expect customer.send(Server.account.me()).role is :smith
    decide(phone, "carla", "Owner")
    expect customer.send(Server.account.me()).role is :owner
  })
}

test "an invitation is sent once, whatever the network does" with test_tabs {
  play(() => {
    (tab, since) = (signed_in("admin").open_tab("/people"), checkpoint())
    fill_in_invitation(tab, "wendy@example.com", "smith")
    tab.set_network(each(:lost_request(1), :lost_reply(1), :late_request(15s), :repeat(5s)))
    tab.click("Invite")
    wait(1m)
    expect since.outgoing_calls("MAIL").size == 1 and tab.count(css("dialog")) == 0
  })
}
