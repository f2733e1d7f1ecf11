import test_tabs { open_tab }
import server/scenarios { TestClient, anonymous, checkpoint }
import ./account { mailed_code, signed_in }
import ./main { play }
import ./people
import ./reset
import ./roles { Role }

// Returns someone whom the admin has invited, and their account's id.
pub fn invited(name: Str, role: Role = :customer) -> (TestClient, Text) {
  (admin, since) = (signed_in("admin"), checkpoint())
  id = admin.send(Server.people.invite(name, "{name}@example.com", role))
  anonymous().send(Server.reset.set_password(mailed_code(name, since), "a-password"))
  (signed_in(name), id)
}

fn id_of(staff: TestClient, name: Str) -> Text {
  everyone = staff.send(Server.people.list())
  copy (everyone.first_where(it => it.email == "{name}@example.com") else panic("not listed")).id
}

test "an owner invites an installer, demotes them, and disables them" with scenarios, test_tabs {
  play(() => {
    (office, since) = (signed_in("admin").open_tab("/account"), checkpoint())
    office.click("People")
    office.click("Invite someone")
    office.type("Their name", "ann")
    office.type("Their email", "ann@example.com")
    office.type("Their role", "installer")
    office.click("Invite")
    anonymous().send(Server.reset.set_password(mailed_code("ann", since), "a-password"))

    ann = signed_in("ann")
    expect ann.send(Server.people.list()).size == 2
    office.click("Manage ann@example.com")
    office.click("Customer")
    expect ann.send(Server.people.list()) fails e and e.kind is :forbidden
    office.click("Manage ann@example.com")
    office.click("Disable")
    expect ann.send(Server.people.list()) fails e and e.kind is :signed_out
  })
}

test "staff can't give a role, or change their equals or an owner" with scenarios {
  play(() => {
    ((ann, _), _) = (invited("ann", :installer), invited("bo", :installer))
    inviting = Server.people.invite("cy", "cy@example.com", :installer)
    expect ann.send(inviting) fails e and e.kind is :forbidden
    for person in ann.send(Server.people.list()) {
      expect ann.send(Server.people.set_disabled(person.id, true)) fails e and e.kind is :forbidden
    }
  })
}

test "an owner can disable another, even the first, but not themselves" with scenarios {
  play(() => {
    ((ann, ann_id), first) = (invited("ann", :owner), signed_in("admin"))
    ann.send(Server.people.set_disabled(id_of(ann, "admin"), true))
    expect first.send(Server.people.list()) fails e and e.kind is :signed_out
    expect ann.send(Server.people.set_disabled(ann_id, true)) fails e and e.kind is :forbidden
  })
}

test "a smith can't change an installer's role by inviting them again" with scenarios {
  play(() => {
    ((sergio, _), owner) = (invited("sergio", :smith), signed_in("admin"))
    id = owner.send(Server.people.invite("Ivan", "ivan@example.com", :installer))
    as_customer = Server.people.invite("Juan", "ivan@example.com", :customer)
    expect sergio.send(as_customer) fails e and e.kind is :forbidden
    expect owner.send(Server.people.list()).any(it => it.name == "Ivan" and it.role is :installer)

    expect owner.send(as_customer) == id and sergio.send(as_customer) == id
    expect owner.send(Server.people.list()).any(it => it.name == "Juan" and it.role is :customer)
  })
}

test "a smith can't let back in an installer whom an owner has disabled" with scenarios {
  play(() => {
    ((sergio, _), (_, id)) = (invited("sergio", :smith), invited("ivan", :installer))
    signed_in("admin").send(Server.people.set_disabled(id, true))
    expect sergio.send(Server.people.set_disabled(id, false)) fails e and e.kind is :forbidden
    expect anonymous().send(Server.account.sign_in("ivan@example.com", "a-password")) fails e
      and e.message.contains("disabled")
  })
}

type Change = disable | enable | withdraw | invite_again

test "an owner may change anyone else's account, and other staff just a customer's" with scenarios {
  set_time_limit(120s)
  play(() => {
    (actor_role, role) = (each(Role.installer, Role.smith, Role.owner), each(Role.all))
    ((actor, _), owner) = (invited("ann", actor_role), signed_in("admin"))
    id = owner.send(Server.people.invite("Bo", "bo@example.com", role))
    change = each(Change.all)
    if change is :enable { owner.send(Server.people.set_disabled(id, true)) }

    may = actor_role is :owner or role is :customer
    before = actor.send(Server.people.list())
    expect before.first_where(it => it.id == id)?.may_change == may
    reply = match change {
      :disable | :enable => actor.post_call(Server.people.set_disabled(id, change is :disable))
      :withdraw => actor.post_call(Server.people.withdraw(id))
      :invite_again => actor.post_call(Server.people.invite("Cy", "bo@example.com", :customer))
    }

    expect reply.status() == if may { 200 } else { 403 }
    expect (actor.send(Server.people.list()) != before) == may
  })
}
