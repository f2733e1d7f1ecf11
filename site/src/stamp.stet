// What a button that acts on an order sends, to say what the person saw.
import ../../src/late_requests { Stamp }
import ../../src/order_book { ShownOrder }

pub fn stamp_of(order: ShownOrder) -> Stamp {
  Stamp { id: order.id, revision: order.revision, undo_count: order.undo_count }
}
