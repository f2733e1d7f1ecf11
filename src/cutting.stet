// The cutting list. Only the server can work one out, and it does so only for an approved gate.
import server/backend { User }
import ../share/gate { Gate }
import ../share/spacing { Spacing }
import ./access
import ./cutting_rules
import ./order { Order }
import ./order_book { ShownOrder }
import ./state { State }
import ./stock { Pattern }

pub type Part = outer_bar | rail | inner_bar

pub data Cut { key part: Part, quantity: Int, length: Int }

pub data CuttingList {
  gate: Gate,
  cuts: List<Cut>,
  patterns: List<Pattern>,
  marks: List<Int>,  // where each inner bar begins, from a rail's hinge end, on either leaf
}

// The two come in one reply, so a list is never shown beside another revision's signatures.
pub data Sheet { order: ShownOrder, list: CuttingList? }

export query sheet(user: User, db: State, id: Text) -> Sheet {
  claim succeeds == access.may_see(db, user, id)
  claim if succeeds {
    db.saved_order(id) is some(saved)
      and result.order.shows(id, saved)
      and (result.list is not none) == is_agreed(saved)
      and if result.list is some(list) {
        cutting_rules.is_list_for(list, saved.opening, saved.design)
      }
  }

  // This is about any saved rows at all, and not just those that the rules let this build save.
  claim if succeeds and db.saved_order(id)?.status == some(:canceled) { result.list is none }

  found = access.order(db, user, id)
  Sheet { order: order_book.shown(db, user, found), list: for_order(found.order) }
}

spec fn is_agreed(saved: Order) -> Bool {
  saved.customer_signature is not none
    and saved.smith_signature is not none
    and saved.status is not :canceled
}

fn for_order(saved: Order) -> CuttingList? {
  claim (result is not none) == is_agreed(saved)
  claim if result is some(list) { cutting_rules.is_list_for(list, saved.opening, saved.design) }
  claim never panics

  // Another release may have saved a canceled order with its signatures.
  if saved.status is :canceled or not saved.is_approved() { return none }
  signed = try saved.gate()
  spaced = try signed.spacing()
  cuts = cuts_for(signed, spaced).filter(cut => cut.quantity > 0)
  CuttingList {
    gate: signed,
    cuts,
    patterns: stock.plan(pieces_of(cuts)),
    marks: List.filled_by(spaced.bar_count - 2, i => spaced.mark(i + 1) - spaced.bar_width),
  }
}

// Each cut's length, as many times as it's wanted.
fn pieces_of(cuts: [Cut]) -> List<Int> {
  proved require every cut in cuts { cut.quantity >= 0 }
  claim every length: Int {
    result.count_of(length) == cuts.sum(cut => if cut.length == length { cut.quantity } else { 0 })
  }

  cuts.flat_map(cut => List.filled(cut.quantity, cut.length))
}

// In each leaf, the rails go between the outer bars, and the inner bars between the rails.
fn cuts_for(signed: Gate, spaced: Spacing) -> List<Cut> {
  (height, frame) = (signed.design.height, 2 * signed.design.bar_width)
  leaves = signed.leaf_count()
  [
    Cut { part: :outer_bar, quantity: leaves * 2, length: height },
    Cut { part: :rail, quantity: leaves * 2, length: signed.leaf_width() - frame },
    Cut { part: :inner_bar, quantity: leaves * (spaced.bar_count - 2), length: height - frame },
  ]
}

// Welded together, the pieces make a gate of the chosen height that fills the measured opening.
pub proof fn pieces_make_the_gate(signed: Gate, spaced: Spacing) {
  require signed.spacing() == spaced

  spec leaves = signed.leaf_count()
  spec gaps = 2 * signed.design.side_gap + (signed.real_center_gap() else 0)
  claim cuts_for(signed, spaced) is [outer, rail, inner]
    and outer.length == signed.design.height
    and leaves * inner.length + rail.quantity * signed.design.bar_width
      == leaves * signed.design.height
    and leaves * rail.length + outer.quantity * signed.design.bar_width + gaps
      == signed.opening.width
    and inner.quantity * signed.design.bar_width + leaves * spaced.total_gap()
      == leaves * rail.length
    and inner.length > 0
    and rail.length > 0
}
