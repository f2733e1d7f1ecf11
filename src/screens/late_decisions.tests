// A decision under People that's held up on the network, and arrives after its tab has closed.
import test_tabs { BrowserTab, css }
import server/scenarios { TestClient, anonymous, checkpoint, wait }
import ../account { mailed_code, signed_in }
import ../main { play }
import ../reset
import ./late_saves { hold_up }

with scenarios

fn fill_in_invitation(tab: BrowserTab, email: Str, role: Str) {
  tab.click("Invite someone")
  tab.type("Their name", "Wendy")
  tab.type("Their email", email)
  tab.type("Their role", role)
}

fn decide(tab: BrowserTab, name: Str, choice: Str) {
  tab.click("Manage {name}@example.com")
  tab.click(choice)
}

test "a late invitation doesn't undo its withdrawal, and a new one works" with test_tabs {
  play(() => {
    (owner, start) = (signed_in("admin"), checkpoint())
    phone = owner.open_tab("/people", browser: "phone")
    fill_in_invitation(phone, each("wrong@example.com", "Wrong@Example.com"), "owner")
    hold_up(phone, "Invite")
    laptop = owner.open_tab("/people")
    fill_in_invitation(laptop, "wrong@example.com", "owner")
    laptop.click("Invite")
    first_code = mailed_code("wrong", start)
    decide(laptop, "wrong", "Withdraw the invitation")
    withdrawn = checkpoint()

    wait(1m)
    expect laptop.count(css("tbody tr")) == 1 and withdrawn.outgoing_calls("MAIL").is_empty()
    expect anonymous().send(Server.reset.set_password(first_code, "a-password")) fails _

    fill_in_invitation(laptop, "wrong@example.com", "customer")
    laptop.click("Invite")
    expect laptop.texts(css("tbody tr:last-child > *")).join("|")
      == "Wendy|wrong@example.com|Customer Invited|"
    anonymous().send(Server.reset.set_password(mailed_code("wrong", withdrawn), "a-password"))
    expect signed_in("wrong").send(Server.account.me()).role is :customer
  })
}
