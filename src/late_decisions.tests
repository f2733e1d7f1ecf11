// Compares the list of People with a plain model of rule 16 in NOTES.md, while decisions are held
// up and arrive in any order.
import tasks
import server/scenarios { Call, TestClient, checkpoint, wait }
import ./account { signed_in }
import ./main { play }
import ./people { Person, invited }
import ./roles { Role }

type Name = bo | cy
type Rank = customer | owner
type Decision = invite(Rank) | withdraw | set_role(Rank) | disable | enable
type Step = send(Name, Decision) | hold_up(Name, Decision) | oldest_arrives
type Steps = List<Step> where it.size <= 14

const decisions: List<Decision> = [
  :invite(:customer),
  :invite(:owner),
  :withdraw,
  :set_role(:customer),
  :set_role(:owner),
  :disable,
  :enable,
]

table Rank.role(self) -> Role {
  :customer => :customer
  :owner    => :owner
}

data Account { role: Role, is_disabled: Bool = false }

// A request is out of date once another decision about that person has been accepted.
data Request { name: Name, decision: Decision, call: Call, is_out_of_date: Bool = false }

fn listed(owner: TestClient, name: Name) -> Person? {
  owner.send(Server.people.list()).first_where(it => it.email.lower_ascii() == "{name}@example.com")
}

// Gives none if the page wouldn't offer that. `domain` tries other spellings of one address.
fn request_for(owner: TestClient, name: Name, decision: Decision, domain: Str) -> Request? {
  (id, as_of) = (listed(owner, name)?.id, people.as_of(owner))
  call = match decision {
    :invite(rank) =>
      owner.new_call(Server.people.invite(as_of, "{name}", "{name}@{domain}", rank.role()))
    :withdraw => owner.new_call(Server.people.withdraw(as_of, try id))
    :set_role(rank) => owner.new_call(Server.people.set_role(as_of, try id, rank.role()))
    :disable | :enable =>
      owner.new_call(Server.people.set_disabled(as_of, try id, decision is :disable))
  }

  Request { name, decision, call }
}

// Returns whether the request is accepted.
fn apply(edit accounts: Map<Name, Account>, request: Request) -> Bool {
  if request.is_out_of_date { return false }
  match request.decision {
    :invite(rank) => {
      invited = Account { role: rank.role() }
      return accounts.get_or_insert(request.name, invited) == invited
    }
    :withdraw => accounts.swap_remove(request.name)
    :set_role(rank) => if edit accounts.get(request.name) is some(it) { it.role = rank.role() }
    :disable | :enable => if edit accounts.get(request.name) is some(it) {
      it.is_disabled = request.decision is :disable
    }
  }

  true
}

fn compare(steps: [Step]) {
  owner = signed_in("admin")
  var accounts = Map<Name, Account>(), on_the_way = Deque<Request>()
  for step in steps + List.filled(steps.count(it => it is :hold_up(_, _)), Step.oldest_arrives) {
    request = match step {
      :send(name, decision) => request_for(owner, name, decision, "example.com") else continue
      :hold_up(name, decision) => {
        on_the_way.push_back(request_for(owner, name, decision, "Example.COM") else continue)
        continue
      }
      :oldest_arrives => on_the_way.pop_front() else continue
    }

    (since, is_accepted) = (checkpoint(), apply(edit accounts, request))
    expect (request.call.send().status() == 200) == is_accepted
    for name in Name.all {
      expect listed(owner, name).map(it => Account { role: it.role, is_disabled: it.is_disabled })
        == accounts.get(name)
    }

    wait(10s)
    if not is_accepted { expect since.outgoing_calls("MAIL").is_empty() }
    for edit held in on_the_way {
      if is_accepted and held.name == request.name { held.is_out_of_date = true }
    }
  }
}

test "any decision about someone outdates an earlier one about them, and about nobody else"
    with scenarios {
  set_time_limit(5m)
  play(() => {
    invitations: List<Step> = [:send(:bo, :invite(:customer)), :send(:cy, :invite(:customer))]
    compare(invitations + [:hold_up(:bo, each(decisions)), :send(each(Name.all), each(decisions))])
  })
}

test "a late decision is refused if another about that person came first" (steps: Steps)
    with scenarios {
  set_time_limit(5m)
  play(() => compare([Step.send(:bo, :invite(:customer))] + steps))
}

test "of two owners who decide about someone at once, one is refused" with scenarios {
  play(() => {
    owners = [signed_in("admin"), invited("olga", :owner).0]
    (_, id) = invited("bo")
    (as_of, chosen) = (people.as_of(owners[0]), [Role.installer, Role.smith])
    simulate(only: [], () => {
      replies =
        tasks.map_index(2, i => owners[i].post_call(Server.people.set_role(as_of, id, chosen[i])))
      expect replies.count(it => it.status() == 200) == 1
      expect listed(owners[0], :bo)?.role
        == if replies[0].status() == 200 { chosen[0] } else { chosen[1] }
    })
  })
}
