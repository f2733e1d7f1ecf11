import test_tabs { css, open_tab }
import server/scenarios { TestClient, anonymous, checkpoint, wait }
import ./account { mailed_code, sign_in_by_form, signed_in }
import ./main { play }
import ./people
import ./reset
import ./roles { Role }

// What a page that's up to date sends with a decision.
pub fn as_of(staff: TestClient) -> Int { staff.send(Server.people.decision_count()) }

fn invite_customer(staff: TestClient, name: Str, email: Str) -> Text {
  staff.send(Server.people.invite(as_of(staff), name, email, :customer))
}

// Returns someone whom the admin has invited, and their account's id.
pub fn invited(name: Str, role: Role = :customer) -> (TestClient, Text) {
  (admin, since) = (signed_in("admin"), checkpoint())
  id = admin.send(Server.people.invite(as_of(admin), name, "{name}@example.com", role))
  anonymous().send(Server.reset.set_password(mailed_code(name, since), "a-password"))
  (signed_in(name), id)
}

fn id_of(staff: TestClient, name: Str) -> Text {
  everyone = staff.send(Server.people.list())
  copy (everyone.first_where(it => it.email == "{name}@example.com") else panic("not listed")).id
}

test "an owner invites an installer, demotes them, and disables them" with scenarios, test_tabs {
  play(() => {
    (office, since) = (signed_in("admin").open_tab("/account"), checkpoint())
    office.click("People")
    office.click("Invite someone")
    office.type("Their name", "ann")
    office.type("Their email", "ann@example.com")
    office.type("Their role", "installer")
    office.click("Invite")
    anonymous().send(Server.reset.set_password(mailed_code("ann", since), "a-password"))

    ann = signed_in("ann")
    expect ann.send(Server.people.list()).size == 2
    office.click("Manage ann@example.com")
    office.click("Customer")
    expect ann.send(Server.people.list()) fails e and e.kind is :forbidden
    office.click("Manage ann@example.com")
    office.click("Disable")
    expect ann.send(Server.people.list()) fails e and e.kind is :signed_out
  })
}

test "staff can't give a role, or change their equals or an owner" with scenarios {
  play(() => {
    ((ann, _), _) = (invited("ann", :installer), invited("bo", :installer))
    inviting = Server.people.invite(as_of(ann), "cy", "cy@example.com", :installer)
    expect ann.send(inviting) fails e and e.kind is :forbidden
    for person in ann.send(Server.people.list()) {
      expect ann.send(Server.people.set_disabled(as_of(ann), person.id, true)) fails e
        and e.kind is :forbidden
    }
  })
}

test "an owner can disable another, even the first, but not themselves" with scenarios {
  play(() => {
    ((ann, ann_id), first) = (invited("ann", :owner), signed_in("admin"))
    _ = ann.send(Server.people.set_disabled(as_of(ann), id_of(ann, "admin"), true))
    expect first.send(Server.people.list()) fails e and e.kind is :signed_out
    expect ann.send(Server.people.set_disabled(as_of(ann), ann_id, true)) fails e
      and e.kind is :forbidden
  })
}

test "a smith can't change an installer's role by inviting them again" with scenarios {
  play(() => {
    ((sergio, _), owner) = (invited("sergio", :smith), signed_in("admin"))
    id = owner.send(Server.people.invite(as_of(owner), "Ivan", "ivan@example.com", :installer))
    expect invite_customer(sergio, "Juan", "ivan@example.com") fails e and e.kind is :forbidden
    expect owner.send(Server.people.list()).any(it => it.name == "Ivan" and it.role is :installer)

    _ = owner.send(Server.people.set_role(as_of(owner), id, :customer))
    expect invite_customer(owner, "Juan", "ivan@example.com") == id
    expect invite_customer(sergio, "Juan", "ivan@example.com") == id
    expect owner.send(Server.people.list()).any(it => it.name == "Juan" and it.role is :customer)
  })
}

test "a smith can't let back in an installer whom an owner has disabled" with scenarios {
  play(() => {
    ((sergio, _), (_, id)) = (invited("sergio", :smith), invited("ivan", :installer))
    owner = signed_in("admin")
    _ = owner.send(Server.people.set_disabled(as_of(owner), id, true))
    expect sergio.send(Server.people.set_disabled(as_of(sergio), id, false)) fails e
      and e.kind is :forbidden
    expect anonymous().send(Server.account.sign_in("ivan@example.com", "a-password")) fails e
      and e.message.contains("disabled")
  })
}

test "adding a customer with an invited smith's address is refused, and he's still a smith"
    with scenarios, test_tabs {
  play(() => {
    (owner, since) = (signed_in("admin"), checkpoint())
    _ = owner.send(Server.people.invite(as_of(owner), "Beto", "beto@example.com", :smith))
    first_code = mailed_code("beto", since)
    tab = owner.open_tab("/new-order")
    tab.click("Add a new customer")
    tab.type("Their name", "Alberto")
    tab.type("Their email", "beto@example.com")
    tab.click("Invite")
    expect tab.screen()
      .contains("They're already invited. Roles are changed in the list of People.")
    wait(1m)
    expect since.outgoing_calls("MAIL beto@example.com").size == 1

    people_tab = owner.open_tab("/people")
    expect people_tab.texts(css("tbody tr:last-child > *")).join("|")
      == "Beto|beto@example.com|Smith Invited|"
    anonymous().send(Server.reset.set_password(first_code, "a-password"))
    expect signed_in("beto").send(Server.account.me()).role is :smith
  })
}

test "an invited customer becomes an installer in the list of people, and not by a new invitation"
    with scenarios, test_tabs {
  play(() => {
    owner = signed_in("admin")
    id = invite_customer(owner, "Ana", "ana@example.com")
    expect owner.send(
      Server.people.invite(as_of(owner), "Ana", "ana@example.com", :installer)
    ) fails e and e.message.contains("already invited")
    expect invite_customer(owner, "Ana", "ana@example.com") == id

    tab = owner.open_tab("/people")
    tab.click("Manage ana@example.com")
    tab.click("Installer")
    expect owner.send(Server.people.list()).any(it => it.id == id and it.role is :installer)
  })
}

test "whoever invites someone again with another role, nothing changes" with scenarios {
  set_time_limit(120s)
  play(() => {
    (actor_role, role) = (each(Role.installer, Role.smith, Role.owner), each(Role.all))
    ((actor, _), owner, since) = (invited("ann", actor_role), signed_in("admin"), checkpoint())
    _ = owner.send(Server.people.invite(as_of(owner), "Bo", "bo@example.com", role))
    (first_code, before) = (mailed_code("bo", since), owner.send(Server.people.list()))
    for other in Role.all.filter(it => it != role) {
      for email in ["bo@example.com", "Bo@Example.com"] {
        expect actor.send(Server.people.invite(as_of(actor), "Cy", email, other)) fails e
          and if actor_role is :owner {
            e.message.contains("already invited")
          } else {
            e.kind is :forbidden
          }
      }
    }

    wait(1m)
    expect owner.send(Server.people.list()) == before and since.outgoing_calls("MAIL").size == 1
    anonymous().send(Server.reset.set_password(first_code, "a-password"))
    expect signed_in("bo").send(Server.account.me()).role == role
  })
}

type Change = disable | enable | withdraw | invite_again

test "an owner may change anyone else's account, and other staff just a customer's" with scenarios {
  set_time_limit(120s)
  play(() => {
    (actor_role, role) = (each(Role.installer, Role.smith, Role.owner), each(Role.all))
    ((actor, _), owner) = (invited("ann", actor_role), signed_in("admin"))
    id = owner.send(Server.people.invite(as_of(owner), "Bo", "bo@example.com", role))
    change = each(Change.all)
    if change is :enable {
      _ = owner.send(Server.people.set_disabled(as_of(owner), id, true))
    }

    may = actor_role is :owner or role is :customer
    before = actor.send(Server.people.list())
    expect before.first_where(it => it.id == id)?.may_change == may
    reply = match change {
      :disable | :enable =>
        actor.post_call(Server.people.set_disabled(as_of(actor), id, change is :disable))
      :withdraw => actor.post_call(Server.people.withdraw(as_of(actor), id))
      :invite_again =>
        actor.post_call(Server.people.invite(as_of(actor), "Cy", "bo@example.com", role))
    }

    expect reply.status() == if may { 200 } else { 403 }
    expect (actor.send(Server.people.list()) != before) == may
  })
}

test "after a week an invitation can't be used or reset, and a new one works"
    with scenarios, test_tabs {
  play(() => {
    start = checkpoint()
    _ = invite_customer(signed_in("admin"), "Ana", "ana@example.com")
    first_code = mailed_code("ana", start)
    wait(8 * 24h)

    (tab, since) = (open_tab("/reset#{first_code}"), checkpoint())
    tab.type("Password", "a-password")
    tab.click("Set password")
    expect tab.is_visible("This link has been used or has expired.")
    tab.visit("/")
    tab.click("Forgot your password?")
    tab.type("Email", "ana@example.com")
    tab.click("Send a link")
    wait(1m)
    expect since.outgoing_calls("MAIL").is_empty()

    _ = invite_customer(signed_in("admin"), "Ana", "ana@example.com")
    tab.visit("/reset#{mailed_code("ana", since)}")
    tab.type("Password", "a-password")
    tab.click("Set password")
    tab.click("Sign in with it")
    sign_in_by_form(tab, "ana", "a-password")
    expect tab.texts(css("h1")) == ["My gates"]
      and tab.texts(css(".signed-in small")) == ["Customer"]
  })
}
