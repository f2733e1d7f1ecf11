// Compares the server with a plain model of NOTES.md. The proved rules would also hold of a server
// that refused too much, and this would notice that.
import server/scenarios { TestClient }
import ../share/gate { Design, Opening, hung, plain_bars, sloping }
import ../share/hanging { Level, Rises, Way }
import ./closing
import ./cutting
import ./gates
import ./history
import ./intake
import ./main { play }
import ./order { Details, Stage }
import ./shop { Shop, driveway }
import ./order_book
import ./signing

type Person = carla | ivan | sergio | admin

// A gate that hangs at one of these touches ground that rises by the same one.
table Height | millimeters: Int {
  low        | 60
  middle     | 61
  high       | 85
}

// Measuring and designing are for `way`, or else for the way that the gate has now.
data Step {
  action: Action,
  height: Height,
  way: Way? = none,
  blanks_other_rises: Bool = false,
  by_last: Bool = false,
  versions_back: Depth = 1,  // for going back. If there aren't that many, it's to the first design.
}

type Depth = Int where 0 <= it <= 4

type Steps = List<Step> where it.size <= 12

// The numbers just after the entry at `place`, which changed them.
data Snapshot { place: Int, rises: Map<Way, Int>, way: Way, clearance: Int }

data Model {
  customer: Person,
  address: Text = driveway.address,
  closed_as: Stage? = none,
  rises: Map<Way, Int> = Map(),
  way: Way = :left_inward,
  clearance: Int? = none,
  revision: Int = 0,
  signers: Map<Party, Person> = Map(),
  installed_revisions: Set<Int> = Set(),
  snapshots: List<Snapshot> = [],
}

fn Model.stage(self) -> Stage {
  if @closed_as is some(closed) { return closed }
  if @rises.is_empty() { return :to_measure }
  clearance = @clearance else return :to_design
  rise = @rises.get(@way) else return :to_measure
  if clearance <= rise { return :to_redesign }
  if @installed_revisions.has(@revision) { return :reopened_after_installation }
  if @signers.size == 2 { return :approved }
  if @signers.has(:customer) { return :awaiting_smith }
  if @signers.has(:smith) { :awaiting_customer } else { :to_sign }
}

fn Model.lets(self, person: Person, action: Action) -> Bool {
  (is_installer, is_smith) = (person is :ivan | :admin, person is :sergio | :admin)
  if @closed_as is not none { return action is :reopen and is_smith }
  match action {
    :correct => person == @customer or is_installer or is_smith
    :change_address => (person == @customer and @rises.is_empty()) or is_installer or is_smith
    :measure => is_installer
    :design => is_smith and not @rises.is_empty()
    :go_back => is_installer or is_smith
    :sign(:customer) => person == @customer and @stage() is :to_sign | :awaiting_customer
    :sign(:smith) => is_smith and person != @customer and @stage() is :to_sign | :awaiting_smith
    :take_back(party) => @signers.get(party) == person and @signers.size == 1
    :mark_installed => is_installer and @signers.size == 2
    :cancel => is_smith
    :reopen => false
  }
}

fn Model.target(self, step: Step) -> Snapshot? {
  @snapshots.get(max(0, @snapshots.size - 1 - step.versions_back))
}

fn Model.lets_restore(self, person: Person, target: Snapshot) -> Bool {
  @lets(person, :go_back)
    and (target.rises == @rises or @lets(person, :measure))
    and ((target.way == @way and @clearance == target.clearance) or @lets(person, :design))
}

fn Model.offers(self, person: Person) -> List<Int> {
  @snapshots
    .filter(it => @lets_restore(person, it))
    .filter(it => (it.rises, it.way, some(it.clearance)) != (@rises, @way, @clearance))
    .map(it => it.place)
}

fn Model.accepts(self, person: Person, step: Step) -> Bool {
  if step.action is not :go_back { return @lets(person, step.action) }
  @target(step) is some(target) and @lets_restore(person, target)
}

// `place` is where the history's next entry goes.
fn Model.apply(edit self, person: Person, step: Step, place: Int) {
  numbers = (@rises, @way, @clearance)
  match step.action {
    :correct => {}
    :change_address => @address += "A"
    :measure => {
      if step.blanks_other_rises { @rises.clear() }
      @rises[step.way else @way] = step.height.millimeters
    }
    :design => {
      @way = step.way else @way
      @clearance = step.height.millimeters
    }
    :go_back => {
      target = @target(step) else panic("the step was accepted")
      (@rises, @way, @clearance) = (target.rises, target.way, some(target.clearance))
    }
    :sign(party) => @signers[party] = person
    :take_back(party) => @signers.swap_remove(party)
    :mark_installed => {
      @closed_as = :installed
      @installed_revisions.add(@revision)
    }
    :cancel => @closed_as = :canceled
    :reopen => @closed_as = none
  }

  if numbers != (@rises, @way, @clearance) or step.action is :cancel {
    @signers.clear()
    @revision += 1
  }

  if numbers != (@rises, @way, @clearance) and @clearance is some(clearance) {
    @snapshots.push(Snapshot { place, rises: @rises, way: @way, clearance })
  }
}

fn client_of(scene: Shop, person: Person) -> TestClient {
  match person {
    :carla => scene.customer
    :ivan => scene.installer
    :sergio => scene.smith
    :admin => scene.owner
  }
}

fn rises_in(shown: order_book.ShownOrder) -> Map<Way, Int> {
  var rises = Map<Way, Int>()
  for way in Way.all {
    if shown.opening?.rises.under(way) is some(rise) { rises[way] = rise }
  }

  rises
}

fn places_offered(client: TestClient, id: Str) -> List<Int> {
  entries = client.send(Server.history.list(id))
  List
    .filled_by(entries.size, place => place)
    .filter(place => entries[place].way_back is some(:offered(_)))
}

fn as_entered(rises: Map<Way, Int>) -> Rises {
  [left_inward, left_outward, right_inward, right_outward, pair_inward, pair_outward] =
    Way.all.map(way => Level.of(try rises.get(way))) else panic("there are six ways")
  Rises { left_inward, left_outward, right_inward, right_outward, pair_inward, pair_outward }
}

// `place` is the entry to go back to.
fn attempt(client: TestClient, shown: order_book.ShownOrder, step: Step, place: Int) {
  millimeters = step.height.millimeters
  seen = shop.stamp_of(shown)
  way = step.way else shown.design?.way else Way.left_inward
  match step.action {
    :correct => {
      renamed = Details { ..shown.details, title: step.height.name }
      _ = client.send(shop.correcting(shown, renamed))
    }
    :change_address => {
      moved = Details { ..shown.details, address: "{shown.details.address}A" }
      _ = client.send(shop.correcting(shown, moved))
    }
    :measure => {
      var rises = if step.blanks_other_rises { Map<Way, Int>() } else { rises_in(shown) }
      rises[way] = millimeters
      _ = client.send(shop.measuring(shown, Opening { ..sloping, rises: as_entered(rises) }))
    }
    :design => {
      chosen = Design { ..hung(plain_bars, way), clearance: millimeters }
      _ = client.send(shop.designing(shown, chosen))
    }
    :go_back => client.send(Server.gates.go_back(seen, place))
    :sign(party) => client.send(Server.signing.sign(seen, party))
    :take_back(party) => client.send(Server.signing.take_back(seen, party))
    :mark_installed => client.send(Server.closing.mark_installed(seen))
    :cancel => client.send(Server.closing.cancel(seen))
    :reopen => client.send(Server.closing.reopen(seen))
  }
}

// At each step, everyone who may not take it tries to, and then someone who may does. Every
// stamped action so far then arrives again, as a late request would.
fn compare(customer: Person, steps: [Step]) {
  scene = shop.with_request()
  id = client_of(scene, customer).send(Server.intake.request(driveway))
  var model = Model { customer }, taken = List<(Person, order_book.ShownOrder, Step, Int)>()
  for step in steps {
    shown = shop.look(scene.owner, id)
    entries = scene.owner.send(Server.history.list(id))
    place = model.target(step)?.place else entries.size - 1
    for person in Person.all {
      (client, may) = (client_of(scene, person), model.lets(person, step.action))
      if person is :carla and customer is not :carla {
        expect attempt(client, shown, step, place) fails e and e.kind is :not_found
        continue
      }

      expect shop.look(client, id).allowed.has(step.action) == may
      if step.action is :go_back { expect places_offered(client, id) == model.offers(person) }
      if not model.accepts(person, step) {
        expect attempt(client, shown, step, place) fails e and e.kind is :forbidden | :invalid
      }
    }

    able = Person.all.filter(person => model.accepts(person, step))
    if (if step.by_last { able.last() } else { able.first() }) is some(person) {
      attempt(client_of(scene, person), shown, step, place)
      model.apply(person, step, entries.size)

      // Going back to the present gate changes nothing, so it can be sent again.
      is_idle = step.action is :go_back and model.revision == shown.revision
      if step.action is not :correct | :change_address | :measure | :design and not is_idle {
        taken.push((person, shown, step, place))
      }
    }

    for (person, shown_then, step_then, place_then) in taken {
      expect attempt(client_of(scene, person), shown_then, step_then, place_then) fails e
        and e.kind is :forbidden | :invalid
    }

    sheet = scene.owner.send(Server.cutting.sheet(id))
    expect sheet.order.stage == model.stage() and sheet.order.revision == model.revision
    expect sheet.order.details.address == model.address
    expect rises_in(sheet.order) == model.rises
    expect (sheet.order.design?.way else :left_inward) == model.way
    expect sheet.order.design?.clearance == model.clearance
    expect (sheet.list is not none) == (model.signers.size == 2)
  }
}

fn steps_to(stage: Stage) -> List<Step> {
  (earlier, action, height): (Stage, Action, Height) = match stage {
    :to_measure => return []
    :to_design => (:to_measure, :measure, :low)
    :to_redesign => (:to_design, :design, :low)
    :to_sign => (:to_design, :design, :middle)
    :awaiting_smith => (:to_sign, :sign(:customer), :low)
    :awaiting_customer => (:to_sign, :sign(:smith), :low)
    :approved => (:awaiting_smith, :sign(:smith), :low)
    :installed => (:approved, :mark_installed, :low)
    :reopened_after_installation => (:installed, :reopen, :low)
    :canceled => (:approved, :cancel, :low)
  }

  steps_to(earlier) + [Step { action, height }]
}

test "at each stage, each action is open to just the right people" with scenarios {
  set_time_limit(5m)
  play(() => {
    last = Step { action: each(actions), height: :high }
    compare(:carla, steps_to(each(Stage.all)) + [last])
  })
}

test "while the rise for a gate's way is missing, each action is open to just the right people"
    with scenarios {
  set_time_limit(5m)
  play(() => {
    turn = Step { action: :design, height: :high, way: :pair_outward }
    compare(:carla, steps_to(:approved) + [turn, Step { action: each(actions), height: :low }])
  })
}

test "the server agrees with the model as people go back and forth" (
  depths: (Depth, Depth, Depth),
  by_last: Bool,
) with scenarios {
  set_time_limit(5m)
  play(() => {
    changes = [
      Step { action: :measure, height: :high, way: :pair_inward },
      Step { action: :design, height: :low, way: :pair_inward },
      Step { action: :measure, height: :low, way: :pair_inward, blanks_other_rises: true },
    ]
    returns = [depths.0, depths.1, depths.2].map(versions_back => Step {
      action: :go_back,
      height: :low,
      by_last,
      versions_back,
    })

    compare(:carla, steps_to(:approved) + changes + returns)
  })
}

test "the server agrees with the model, whoever the customer is" (
  customer: Person,
  start: Stage,
  steps: Steps,
) with scenarios {
  set_time_limit(5m)
  play(() => compare(customer, steps_to(start) + steps))
}
