// The orders that a user may see, as the page shows them.
import server/backend { User }
import ../share/design_entry { DesignEntry }
import ../share/gate { Design, Opening }
import ./access { Found }
import ./account
import ./history
import ./late_requests { Counted }
import ./order { Details, Order, Signature, Stage }
import ./state { State }
import ./workflow { Action }

pub data ListedOrder {
  key id: Text,
  details: Details,
  customer: Text,
  opened_at: Moment,
  opening: Opening?,
  design: Design?,
  stage: Stage,
  awaits_reply: Bool,
}

// Gives the newest orders first.
export query list(user: User, db: State) -> List<ListedOrder> {
  claim succeeds
  claim if succeeds {
    every row in result { access.may_see(db, user, row.id) }
  }

  claim if succeeds {
    every row in result {
      db.saved_order(row.id) is some(saved) and row.stage == saved.stage()
    }
  }

  claim if succeeds {
    every id: Text {
      if access.may_see(db, user, id) {
        any row in result { row.id == id }
      }
    }
  }

  listed = access.orders(db, user).map(found => ListedOrder {
    id: found.id,
    details: found.order.details,
    customer: account.name_of(db, found.customer_id),
    opened_at: found.order.opened_at,
    opening: found.order.opening,
    design: found.order.design,
    stage: found.order.stage(),
    awaits_reply: history.awaits_reply(db, user, found),
  })

  listed.sorted_by(it => it.opened_at).reversed()
}

pub data ShownSignature { name: Text, at: Moment }

fn ShownSignature.new(saved: Signature) -> ShownSignature {
  ShownSignature { name: saved.name, at: saved.at }
}

pub data ShownOrder {
  id: Text,
  details: Details,
  customer: Text,
  opening: Opening?,
  design: Design?,
  revision: Int,
  undo_count: Int,  // With the id and the revision, this makes the order's Stamp.
  stage: Stage,
  customer_signature: ShownSignature?,
  smith_signature: ShownSignature?,
  allowed: List<Action>,

  // The details, the opening and the design come again here, since screens show the plain values
  // and a form needs the very type that its save takes. That has the count that turns away a late
  // save, and for the design it's a DesignEntry and not a Design.
  counted_details: Counted<Details>,
  counted_opening: Counted<Opening?>,
  counted_design: Counted<DesignEntry?>,
}

// The numbers and the signatures come with their own revision, which is what a person then signs.
pub spec fn ShownOrder.shows(self, id: Text, saved: Order) -> Bool {
  @id == id
    and @revision == saved.revision
    and @undo_count == saved.undo_count
    and @stage == saved.stage()
    and @opening == saved.opening
    and @design == saved.design
    and @customer_signature?.name == saved.customer_signature?.name
    and @smith_signature?.name == saved.smith_signature?.name
}

export query get(user: User, db: State, id: Text) -> ShownOrder {
  claim succeeds == access.may_see(db, user, id)
  claim if succeeds {
    db.saved_order(id) is some(saved) and result.shows(id, saved)
  }

  shown(db, user, access.order(db, user, id))
}

pub type Form = correct | measure | design

table Form.action(self) -> Action {
  :correct => :correct
  :measure => :measure
  :design  => :design
}

// A form's screen calls this, so that it's refused before anything is typed.
export query get_to_change(user: User, db: State, id: Text, form: Form) -> ShownOrder {
  claim if succeeds {
    db.saved_order(id) is some(saved)
      and result.counted_details
        == Counted { content: saved.details, changes: saved.details_changes }
      and result.counted_opening
        == Counted { content: saved.opening, changes: saved.opening_changes }
      and result.counted_design == Counted {
        content: saved.design.map(it => DesignEntry.of(it)),
        changes: saved.design_changes,
      }
  }

  shown(db, user, access.order_to_change(db, user, id, form.action()))
}

pub fn shown(db: State, user: User, found: Found) -> ShownOrder {
  ShownOrder {
    id: found.id,
    details: found.order.details,
    customer: account.name_of(db, found.customer_id),
    opening: found.order.opening,
    design: found.order.design,
    revision: found.order.revision,
    undo_count: found.order.undo_count,
    stage: found.order.stage(),
    customer_signature: found.order.customer_signature.map(it => ShownSignature(it)),
    smith_signature: found.order.smith_signature.map(it => ShownSignature(it)),
    allowed: access.allowed(user, found),
    counted_details: found.order.counted_details(),
    counted_opening: found.order.counted_opening(),
    counted_design: found.order.counted_design(),
  }
}
