// A request can be held up on the network, and arrive after what it does has been done and undone.
// So each says what its page had seen, and is refused if that's out of date. There are three
// guards, since what should outdate a request depends on its kind.
//
// - `Counted` guards a form's save: of the details, the measurements, the design or one's own name.
//   Only a change to that same part outdates it.
// - `Stamp` guards every other action on an order: signing, taking back, going back, marking as
//   installed, canceling and reopening. A new revision or an undo outdates it.
// - `decide` guards a decision, which always means one about an account: inviting, withdrawing,
//   giving a role, disabling and enabling. Any other about that email address outdates it.
//
// Opening an order and writing a message undo nothing, so they have no guard.
import calls { Edit, Seen }
import unicode
import server/backend { Staff }
import server/members
import ./order { Order }
import ./state { State }

// ## A form's save

// An Edit is refused unless what's saved is what its form began with. The count tells a value that
// was changed back from one that never changed, so a late save can't bring back a mistake.
pub data Counted<T> { content: T, changes: Int }

// What a form sent, or none unless it began with this content and this count.
pub spec fn sent<T: Owned + Copy + Equal>(
  change: Edit<Counted<T>>,
  content: T,
  changes: Int,
) -> T? {
  some(change.over(Counted { content, changes }).content) catch _ { none }
}

// ## An action on an order

// Stands for an order as someone saw it when they pressed a button.
pub data Stamp { id: Text, revision: Int, undo_count: Int }

// A mutation gets this check with its order, from `access.order_as_seen`.
pub fn check_stamp(seen: Seen<Stamp>, id: Text, saved: Order) {
  seen.check_unchanged(Stamp { id, revision: saved.revision, undo_count: saved.undo_count })
}

// ## A decision about an account

// The server numbers the decisions, and `as_of` is the number of the last that the page had heard
// of. Every change to someone's account gets its permission here, as main.stet says.
pub fn decide(staff: Staff, edit db: State, email: Str, as_of: Int) -> members.Permission {
  claim succeeds == ((old db).last_decision(email) <= as_of)
  claim if succeeds { is_last_decision(old db, db, email, as_of) }

  key = unicode.name_key(email)
  if (db.last_decisions.get(key) else 0) > as_of {
    fail calls.invalid(
      "That didn't go through, because this has changed since you saw it. Please check it and try again."
    )
  }

  db.decision_count += 1
  db.last_decisions.put(key, db.decision_count)
  members.as_staff(staff)
}

// The page had seen every decision about this address, and no page has yet seen the new one.
pub spec fn is_last_decision(before: State, after: State, address: Text?, as_of: Int) -> Bool {
  address is some(email)
    and before.last_decision(email) <= as_of
    and after.last_decision(email) > before.decision_count
}
