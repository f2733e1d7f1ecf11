// The people in the scenes, and the calls that they make most often.
import calls { Edit, ExportCall, Seen }
import server/scenarios { TestClient }
import ../share/design_entry { DesignEntry }
import ../share/gate { Design, Opening, one_rise, plain_bars, sloping }
import ../share/hanging { Rises }
import ./account { joined, signed_in }
import ./counted { Counted }
import ./gates
import ./intake { driveway }
import ./order { Details, Party, Stage }
import ./order_book { ShownOrder }
import ./people { invited }
import ./signing
import ./workflow { Version }

// `id` is the order that the customer has asked for.
pub data Shop {
  owner: TestClient,
  smith: TestClient,
  installer: TestClient,
  customer: TestClient,
  id: Text,
}

pub fn with_request(details: Details = driveway) -> Shop {
  customer = joined("carla")
  id = customer.send(Server.intake.request(details))
  Shop {
    owner: signed_in("admin"),
    smith: invited("sergio", :smith).0,
    installer: invited("ivan", :installer).0,
    customer,
    id,
  }
}

pub fn with_design() -> Shop {
  shop = with_request()
  measure(shop.installer, shop.id, sloping)
  design(shop.smith, shop.id, plain_bars)
  shop
}

pub fn with_approval() -> Shop {
  shop = with_design()
  both_sign(shop)
  shop
}

pub const hidalgo = Details { title: "Driveway", address: "Hidalgo 12", phone: "" }
pub const gentle_slope = Opening { width: 3_000, rises: one_rise(40) }
pub const thin_bars = Design { height: 1_800, clearance: 60, bar_width: 20, largest_gap: 100 }

// The order in the owner's examples, which both have signed at revision 2.
pub fn with_signed_order() -> Shop {
  shop = with_gate(gentle_slope, thin_bars)
  both_sign(shop)
  shop
}

pub const two_rises = Opening { width: 3_000, rises: Rises { left_inward: 40, pair_inward: 20 } }

// The order in the owner's examples of going back, whose history ends with its first design.
pub fn with_first_design() -> Shop { with_gate(two_rises, thin_bars) }

pub const first_design = 2  // That entry's place in the history.

// One leaf would have to hang too high here.
pub const steep_driveway = Opening {
  width: 4_200,
  rises: Rises { left_inward: 340, pair_inward: 170, pair_outward: 0 },
}

pub fn with_gate(opening: Opening, chosen: Design) -> Shop {
  shop = with_request(details: hidalgo)
  measure(shop.installer, shop.id, opening)
  design(shop.smith, shop.id, chosen)
  shop
}

pub fn both_sign(shop: Shop) {
  sign(shop.customer, shop.id, :customer)
  sign(shop.smith, shop.id, :smith)
}

pub fn stage(person: TestClient, id: Str) -> Stage { person.send(Server.order_book.get(id)).stage }

pub fn version(person: TestClient, id: Str) -> Seen<Version> {
  shown = person.send(Server.order_book.get(id))
  Seen.of(Version { id, revision: shown.revision, undo_count: shown.undo_count })
}

pub fn sign(person: TestClient, id: Str, party: Party) {
  person.send(Server.signing.sign(version(person, id), party))
}

pub fn change_of<T: Copy>(was: Counted<T>, content: T) -> Edit<Counted<T>> {
  Edit.of(was, Counted { ..was, content })
}

// These give the call that a form would make, if it was opened on `shown`.
pub fn measuring(shown: ShownOrder, opening: Opening) -> ExportCall<Counted<Opening?>> {
  Server.gates.measure(shown.id, change_of(shown.counted_opening, some(opening)))
}

pub fn designing(shown: ShownOrder, chosen: Design) -> ExportCall<Counted<DesignEntry?>> {
  Server.gates.design(shown.id, change_of(shown.counted_design, some(DesignEntry.of(chosen))))
}

pub fn correcting(shown: ShownOrder, details: Details) -> ExportCall<Counted<Details>> {
  Server.intake.correct(shown.id, change_of(shown.counted_details, details))
}

pub fn look(person: TestClient, id: Str) -> ShownOrder { person.send(Server.order_book.get(id)) }

pub fn measure(person: TestClient, id: Str, opening: Opening) {
  _ = person.send(measuring(look(person, id), opening))
}

pub fn design(person: TestClient, id: Str, chosen: Design) {
  _ = person.send(designing(look(person, id), chosen))
}

pub fn correct(person: TestClient, id: Str, details: Details) {
  _ = person.send(correcting(look(person, id), details))
}

pub fn go_back(person: TestClient, id: Str, place: Int) {
  person.send(Server.gates.go_back(version(person, id), place))
}
