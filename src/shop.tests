// The people in the scenes, the orders that they start from, and the calls that they make most
// often. screens/page.tests has the helpers for the page, and account.tests and people.tests those
// for accounts.
import calls { Edit, ExportCall, Seen }
import server/scenarios { TestClient, checkpoint, last_as_reply, wait }
import ../share/design_entry { DesignEntry }
import ../share/gate { Design, Opening, one_rise, plain_bars, sloping }
import ../share/hanging { Rises }
import ./account { joined, signed_in }
import ./gates
import ./intake
import ./late_requests { Counted, Stamp }
import ./order { Details, Party, Stage }
import ./order_book { ShownOrder }
import ./people { invited }
import ./signing

// `id` is the order that the customer has asked for.
pub data Shop {
  owner: TestClient,
  smith: TestClient,
  installer: TestClient,
  customer: TestClient,
  id: Text,
}

// ## Orders to start from

pub const driveway = Details { title: "Driveway", address: "Calle Hidalgo 12", phone: "" }
pub const hidalgo = Details { title: "Driveway", address: "Hidalgo 12", phone: "" }

// Carla has asked for a gate, and it hasn't been measured.
pub fn with_request(details: Details = driveway) -> Shop {
  customer = joined("carla")
  id = customer.send(Server.intake.request(details))
  Shop {
    owner: signed_in("admin"),
    smith: invited("sergio", :smith).0,
    installer: invited("ivan", :installer).0,
    customer,
    id,
  }
}

// Her gate is measured and designed, so it's at revision 2. So is each of the orders below.
pub fn with_gate(opening: Opening, chosen: Design, details: Details = hidalgo) -> Shop {
  shop = with_request(details)
  measure(shop.installer, shop.id, opening)
  design(shop.smith, shop.id, chosen)
  shop
}

pub const first_design = 2  // That design's place in the history.

// One leaf would have to hang too high here.
pub const steep_driveway = Opening {
  width: 4_200,
  rises: Rises { left_inward: 340, pair_inward: 170, pair_outward: 0 },
}

// ## The gate with plain bars
// This is the one that share/gate.tests works out, with 23 bars of 25 mm.

pub fn with_plain_bars() -> Shop { with_gate(sloping, plain_bars, details: driveway) }

pub fn with_plain_bars_signed() -> Shop {
  shop = with_plain_bars()
  both_sign(shop)
  shop
}

// ## The gate with thin bars
// This one has 26 bars of 20 mm. It takes 2 outer bars of 1,800, 2 rails of 2,940 and 24 inner
// bars of 1,760.

pub const gentle_slope = Opening { width: 3_000, rises: one_rise(40) }
pub const two_rises = Opening { width: 3_000, rises: Rises { left_inward: 40, pair_inward: 20 } }

pub const three_rises = Opening {
  width: 3_000,
  rises: Rises { left_inward: 40, right_inward: 30, pair_inward: 20 },
}

pub const thin_bars = Design { height: 1_800, clearance: 60, bar_width: 20, largest_gap: 100 }

pub fn with_thin_bars() -> Shop { with_gate(gentle_slope, thin_bars) }

pub fn with_thin_bars_signed() -> Shop {
  shop = with_thin_bars()
  both_sign(shop)
  shop
}

// The second rise lets it become a pair.
pub fn with_thin_bars_and_two_rises() -> Shop { with_gate(two_rises, thin_bars) }

// ## What people are shown and sent

pub fn look(person: TestClient, id: Str) -> ShownOrder { person.send(Server.order_book.get(id)) }

pub fn stage(person: TestClient, id: Str) -> Stage { look(person, id).stage }

pub fn stamp(person: TestClient, id: Str) -> Seen<Stamp> { stamp_of(look(person, id)) }

pub fn stamp_of(shown: ShownOrder) -> Seen<Stamp> {
  Seen.of(Stamp { id: shown.id, revision: shown.revision, undo_count: shown.undo_count })
}

// Returns how many mails Carla gets because of `step`. The last has to link to her order.
pub fn mails_after<E>(id: Str, step: fn() fails E) -> Int {
  since = checkpoint()
  step()
  wait(1m)
  mails = since.outgoing_calls("MAIL carla@example.com")
  if not mails.is_empty() {
    expect last_as_reply(mails).body.starts_with("https://app.example/orders/{id}")
  }

  mails.size
}

// ## What people do

pub fn change_of<T: Copy>(was: Counted<T>, content: T) -> Edit<Counted<T>> {
  Edit.of(was, Counted { ..was, content })
}

// These give the call that a form would make, if it was opened on `shown`.
pub fn measuring(shown: ShownOrder, opening: Opening) -> ExportCall<Counted<Opening?>> {
  Server.gates.measure(shown.id, change_of(shown.counted_opening, some(opening)))
}

pub fn designing(shown: ShownOrder, chosen: Design) -> ExportCall<Counted<DesignEntry?>> {
  Server.gates.design(shown.id, change_of(shown.counted_design, some(DesignEntry.of(chosen))))
}

pub fn correcting(shown: ShownOrder, details: Details) -> ExportCall<Counted<Details>> {
  Server.intake.correct(shown.id, change_of(shown.counted_details, details))
}

pub fn measure(person: TestClient, id: Str, opening: Opening) {
  _ = person.send(measuring(look(person, id), opening))
}

pub fn design(person: TestClient, id: Str, chosen: Design) {
  _ = person.send(designing(look(person, id), chosen))
}

pub fn correct(person: TestClient, id: Str, details: Details) {
  _ = person.send(correcting(look(person, id), details))
}

pub fn go_back(person: TestClient, id: Str, place: Int) {
  person.send(Server.gates.go_back(stamp(person, id), place))
}

pub fn sign(person: TestClient, id: Str, party: Party) {
  person.send(Server.signing.sign(stamp(person, id), party))
}

pub fn both_sign(shop: Shop) {
  sign(shop.customer, shop.id, :customer)
  sign(shop.smith, shop.id, :smith)
}
