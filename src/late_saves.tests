// Compares an order's forms with a plain model of rule 16 in NOTES.md, while saves are held up and
// arrive in any order.
import server/scenarios { Call }
import ../share/gate { Design, Opening, one_rise }
import ./history
import ./main { play }
import ./order { Details }
import ./order_book { Form, ShownOrder }
import ./shop { Shop, first_design, gentle_slope, hidalgo, thin_bars }

// Each form moves between just two values, so it's often back to where a held save started.
type Step = save(Form) | hold_up(Form) | go_back | write | sign | oldest_arrives
type Steps = List<Step> where it.size <= 14

// A save is out of date once what its form edits has changed, even if it was changed back.
data Held { form: Form, call: Call, is_out_of_date: Bool = false }

fn other_value(scene: Shop, shown: ShownOrder, form: Form) -> Call {
  match form {
    :correct => {
      other = if shown.details == hidalgo {
        Details { ..hidalgo, address: "Juarez 9" }
      } else {
        hidalgo
      }

      scene.owner.new_call(shop.correcting(shown, other))
    }
    :measure => {
      other = Opening {
        ..gentle_slope,
        rises: one_rise(if shown.opening == gentle_slope { 7 } else { 40 }),
      }

      scene.owner.new_call(shop.measuring(shown, other))
    }
    :design => {
      other = Design { ..thin_bars, height: if shown.design == thin_bars { 2_000 } else { 1_800 } }
      scene.owner.new_call(shop.designing(shown, other))
    }
  }
}

fn has_changed(form: Form, was: ShownOrder, now: ShownOrder) -> Bool {
  match form {
    :correct => now.details != was.details
    :measure => now.opening != was.opening
    :design => now.design != was.design
  }
}

fn compare(steps: [Step]) {
  scene = shop.with_thin_bars()
  Shop { customer, owner, id, .. } = scene
  var on_the_way = Deque<Held>()
  for step in steps + List.filled(steps.count(it => it is :hold_up(_)), Step.oldest_arrives) {
    was = shop.look(owner, id)
    match step {
      :save(form) => expect other_value(scene, was, form).send().status() == 200
      :hold_up(form) => on_the_way.push_back(Held { form, call: other_value(scene, was, form) })
      :go_back => shop.go_back(owner, id, first_design)
      :write => customer.send(Server.history.write(id, "Hola"))
      :sign => if was.customer_signature is none { shop.sign(customer, id, :customer) }
      :oldest_arrives => {
        late = on_the_way.pop_front() else continue
        entries = owner.send(Server.history.list(id))
        expect late.call.send().status() == if late.is_out_of_date { 400 } else { 200 }
        expect (shop.look(owner, id) == was) == late.is_out_of_date
        expect (owner.send(Server.history.list(id)) == entries) == late.is_out_of_date
      }
    }

    now = shop.look(owner, id)
    for edit held in on_the_way {
      if has_changed(held.form, was, now) { held.is_out_of_date = true }
    }
  }
}

test "a save is refused after a change to its own form is undone, and after no other's"
    with scenarios {
  set_time_limit(2m)
  play(() => {
    changed = each(Form.all)
    compare([:hold_up(each(Form.all)), :save(changed), each(Step.save(changed), Step.go_back)])
  })
}

test "a late save is accepted exactly if what it edits hasn't changed since" (steps: Steps)
    with scenarios {
  set_time_limit(5m)
  play(() => compare(steps))
}
