// What the server saves, and the rules that it follows. Rows are held in memory, and each change is
// synced to a log on disk before the reply is sent.
import unicode
import server/members
import server/private_rows { Private }
import server/saved_state
import server/store
import ./history { Entry }
import ./order { Order }
import ./order_rules
import ./roles { Role }

// A form shows the message that follows each `where`.
pub type UserName = Text
  where not it.is_blank() and it.char_count() <= 100, "Enter a name of up to 100 characters."

pub data OrderIndexes { customer: store.Index<Text> }

pub OrderIndexes is store.Indexes<Text, Private<Order>> {
  fn add_keys(edit self, _id: Text, stored: Private<Order>) { @customer.add(stored.owner) }
}

// A private row's owner is the customer that it's about. access.stet says who may look inside.
pub type State {
  // By user id. Show these to others, and not email addresses.
  pub names: store.Table<Text, UserName> = store.Table(),

  // By user id, how often each has changed their own name. There's no row until they have.
  pub name_changes: store.Table<Text, Int> = store.Table(),
  pub orders: store.Table<Text, Private<Order>, store.InMemory, OrderIndexes> = store.Table(),

  // By the order's id, and then the entry's place in its history.
  pub history: store.Table<(Text, Int), Private<Entry>> = store.Table(),

  // Decisions under People are numbered from 1. This has the latest about each email address, by
  // its `name_key`, since an id doesn't outlast a withdrawn invitation.
  pub last_decisions: store.Table<Text, Int> = store.Table(),
  pub decision_count: Int = 0,
}

pub State is store.Tables

// The order as it's saved, for claims to compare with what a call replies or changes.
pub spec fn State.saved_order(self, id: Text) -> Order? { order_rules.inside(@orders.row(id)) }

pub spec fn State.saved_history(self, id: Text) -> [Entry] {
  @history.all().under(id).values().filter_map(row => order_rules.inside(some(row)))
}

pub spec fn State.last_decision(self, email: Str) -> Int {
  @last_decisions.row(unicode.name_key(email)) else 0
}

pub const database = saved_state.Database<State>.new()

// Users sign in with an email address that they've shown is theirs. Their session is in a cookie.
pub const store_options: saved_state.Options = saved_state.Options {
  members: members.Options {
    token_transport: :cookie,
    names: :confirmed_emails,
    // This lets an owner who leaves be removed by another.
    top_role: Role.owner.rank(),
  },
}

pub State is saved_state.Stored {
  keeps_members = true
  keeps_jobs = true
  staff_role = Role.installer.rank()  // The lowest rank for an export that takes `Staff`.

  // This runs after every change, whichever mutation, job or sign-up made it. If a rule is broken,
  // nothing is saved. A `proved require` is only proved of each mutation if it stands in this very
  // function, so the groups are headings and not functions. order_rules.stet has the same ones.
  fn rules(before: State, after: State, edit tx: saved_state.Tx) {
    // A new table won't compile until it's listed here. Give it a rule, or write `name: _`.
    State { names, name_changes: _, orders, history, last_decisions, decision_count } = after
    role = roles.with_rank(tx.role)

    // ## Who may change what

    only_own_name = names.all_changes(before.names, (member_id, _, _) => member_id == tx.user_id)
    tx.guard_rule(
      "only staff can set someone else's name",
      only_own_name or tx.role >= Role.installer.rank(),
    )

    kept_customer = tx.keeps_rule(
      "an order is never deleted or handed to someone else",
      order_rules.keeps_its_customer(before, after),
    )
    proved require kept_customer

    kept_apart = tx.keeps_rule(
      "a customer changes only their own orders",
      order_rules.customers_keep_to_their_own(before, after, tx.user_id, tx.role),
    )
    proved require kept_apart

    kept_measurer = tx.keeps_rule(
      "only an installer or an owner changes the measurements",
      order_rules.installer_measures(before, after, role),
    )
    proved require kept_measurer

    kept_designer = tx.keeps_rule(
      "only a smith or an owner changes the design",
      order_rules.smith_designs(before, after, role),
    )
    proved require kept_designer

    kept_address = tx.keeps_rule(
      "only staff change the address of an order that has been measured",
      order_rules.staff_move_measured_gates(before, after, tx.role),
    )
    proved require kept_address

    // ## Histories

    kept_history = tx.keeps_rule(
      "the history is never rewritten",
      history.all_old_rows(before.history, _ => false),
    )
    proved require kept_history

    is_recorded = orders.all_changes(before.orders, (id, _, _) => {
      history.count_under(id) > before.history.count_under(id)
    })

    kept_record = tx.keeps_rule("each change to an order adds to its history", is_recorded)
    proved require kept_record

    kept_authors = tx.keeps_rule(
      "a history's entry names whoever made it, and is kept for that order's customer",
      order_rules.entries_are_true(before, after, tx.user_id),
    )
    proved require kept_authors

    kept_details = tx.keeps_rule(
      "a change to an order's details puts the old and the new ones in its history",
      order_rules.old_details_are_kept(before, after),
    )
    proved require kept_details

    kept_gates = tx.keeps_rule(
      "a history has the old and the new numbers of each change to its gate, and of no other",
      order_rules.gate_changes_are_kept(before, after),
    )
    proved require kept_gates

    kept_waiting = tx.keeps_rule(
      "after 100 entries in a row, a customer adds another only to take their signature back",
      order_rules.customers_wait_for_the_shop(before, after, tx.user_id, tx.role),
    )
    proved require kept_waiting

    // ## Signatures

    kept_canceling = tx.keeps_rule(
      "a change to the measurements or the design cancels both signatures, in a new revision",
      order_rules.change_cancels_signatures(before, after),
    )
    proved require kept_canceling

    kept_customer_signs = tx.keeps_rule(
      "only the order's customer signs as its customer",
      order_rules.customer_signs(before, after, tx.user_id),
    )
    proved require kept_customer_signs

    kept_smith_signs = tx.keeps_rule(
      "only a smith who isn't the customer signs as the smith",
      order_rules.smith_signs(before, after, tx.user_id, role),
    )
    proved require kept_smith_signs

    kept_standing = tx.keeps_rule(
      "on the same numbers, a signature goes only if a lone signer takes it back or a smith cancels",
      order_rules.signatures_stand(before, after, tx.user_id, role),
    )
    proved require kept_standing

    // ## Closed orders

    kept_closers = tx.keeps_rule(
      "only an installer or an owner installs, and only a smith or an owner cancels or reopens",
      order_rules.staff_close_and_reopen(before, after, role),
    )
    proved require kept_closers

    kept_installing = tx.keeps_rule(
      "a revision is remembered as installed if it ever was, and only then",
      order_rules.installing_is_remembered(before, after),
    )
    proved require kept_installing

    kept_status = tx.keeps_rule(
      "a canceled order has no signatures, and an installed one has both",
      order_rules.status_fits_signatures(before, after),
    )
    proved require kept_status

    kept_unsigned = tx.keeps_rule(
      "a canceled order is reopened with no signatures, whatever was saved",
      order_rules.canceled_signatures_stay_gone(before, after),
    )
    proved require kept_unsigned

    kept_closed = tx.keeps_rule(
      "a closed order's gate and signatures stay as they are",
      order_rules.closed_orders_stay(before, after),
    )
    proved require kept_closed

    // ## Late requests

    kept_counts = tx.keeps_rule(
      "changing the details, the measurements or the design outdates just that part's saves",
      order_rules.changes_outdate_saves(before, after),
    )
    proved require kept_counts

    kept_undos = tx.keeps_rule(
      "removing a signature or reopening an order makes every earlier stamp out of date",
      order_rules.undoing_outdates_stamps(before, after),
    )
    proved require kept_undos

    // Otherwise a request that was out of date could be accepted after all.
    are_newer = last_decisions.all_changes(before.last_decisions, (_, old_row, new_row) => {
      new_row == old_row
        or (new_row is some(number) and before.decision_count < number <= decision_count)
    })

    kept_decisions = tx.keeps_rule(
      "a decision about someone is only ever replaced by a newer one",
      are_newer and decision_count >= before.decision_count,
    )
    proved require kept_decisions
  }
}
