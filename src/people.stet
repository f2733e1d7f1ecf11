// What the shop's staff do to other people's accounts.
//
// Nothing here sets a password or an address, since whoever can do that can sign in as anyone, and
// read what's private to them. People choose their own passwords, by a link that's mailed to them.
import calls
import fields
import server/backend { After, Staff, Tx }
import server/members
import server/password_reset
import ./access
import ./account
import ./account_mail
import ./late_requests { decide, is_last_decision }
import ./roles { Role }
import ./state { database, State, UserName }

// If the role went to whoever joined first, a stranger could take over a new server. If no owner
// can sign in, a new ADMIN_EMAIL adds another, who can then disable the old ones.
pub fn add_first_owner() {
  members.add_admin_from_env_with(
    "ADMIN_EMAIL",
    "ADMIN_PASSWORD",
    database,
    Role.owner.rank(),
    (draft, owner) => { draft.state.names.insert(owner.id, "Admin") },
  )
}

pub data Person {
  key id: Text,
  name: Text,
  email: Text,
  role: Role,
  is_invited: Bool,
  is_disabled: Bool,
  may_change: Bool,
}

pub Person is fields.Fields

export query list(staff: Staff) -> List<Person> {
  database.members().list().items.map(member => Person {
    id: member.id,
    name: account.name_of(database.state(), member.id),
    email: member.name,
    role: roles.with_rank(member.role),
    is_invited: member.invited,
    is_disabled: member.disabled,
    may_change: access.may_change_account(staff, member),
  })
}

// A page reads its `as_of` from this, and sends it with each call below. See late_requests.stet.
export query decision_count(_: Staff, db: State) -> Int { db.decision_count }

// Adds a member, and mails them a link. Until they've used it, inviting them again with the same
// role sends a new one.
//
// Checking the mail settings needs a port, which a transaction can't use. So this returns `After`,
// and Invitation's `save` is the transaction, which gives the member's id.
export mutation invite(
  _: Staff,
  as_of: Int,
  name: UserName,
  email: Text,
  role: Role,
) -> After<Invitation, Text> {
  account_mail.check_can_send()
  After(Invitation { as_of, name, email, role })
}

data Invitation { as_of: Int, name: UserName, email: Text, role: Role }

Invitation is backend.Change {
  fn save(self, staff: Staff, edit db: State, edit tx: Tx) -> Text {
    claim if succeeds { staff.role == 5 or @role is :customer }
    claim if succeeds { is_last_decision(old db, db, @email, @as_of) }

    // An invitation never changes the role of someone who has already been invited.
    claim if succeeds and (old tx).members.by_name(@email) is some(earlier) and earlier.invited {
      earlier.role == @role.rank()
    }

    if @role is not :customer { roles.check_is_owner(staff.role) }
    if tx.members.by_name(@email) is some(known) and known.invited and known.role != @role.rank() {
      roles.check_is_owner(staff.role)  // Nobody else can change it in the list.
      fail calls.invalid("They're already invited. Roles are changed in the list of People.")
    }

    permission = decide(staff, edit db, @email, @as_of)
    member = password_reset.invite(edit tx, @email, permission, database)
    members.set_role(edit tx, member.id, @role.rank(), permission, database)
    db.names.put(member.id, @name)
    member.id
  }
}

// Removes someone who hasn't accepted, which ends their link and frees their address.
export mutation withdraw(staff: Staff, edit db: State, edit tx: Tx, as_of: Int, id: Text) {
  claim if succeeds { is_theirs_to_change(staff, (old tx).members.get(id)) }
  claim if succeeds {
    is_last_decision(old db, db, (old tx).members.get(id)?.name, as_of)
  }

  access.permit_account_change(staff, tx, id)
  if db.orders.count_by(it => it.customer, id) > 0 {
    fail calls.invalid("They have an order, so disable their account instead.")
  }

  permission = decide(staff, edit db, email_of(tx, id), as_of)
  members.withdraw_invitation(edit tx, id, permission, database)
  db.names.remove(id)
}

// This and `set_disabled` return the new `as_of`, for a tab that has another decision waiting.
export mutation set_role(
  staff: Staff,
  edit db: State,
  edit tx: Tx,
  as_of: Int,
  id: Text,
  role: Role,
) -> Int {
  claim if succeeds { staff.role == Role.owner.rank() }
  claim if succeeds {
    is_last_decision(old db, db, (old tx).members.get(id)?.name, as_of)
  }

  roles.check_is_owner(staff.role)
  permission = decide(staff, edit db, email_of(tx, id), as_of)
  members.set_role(edit tx, id, role.rank(), permission, database)
  db.decision_count
}

// For someone who has left. They're signed out and can't sign in, and their rows stay.
export mutation set_disabled(
  staff: Staff,
  edit db: State,
  edit tx: Tx,
  as_of: Int,
  id: Text,
  is_disabled: Bool,
) -> Int {
  claim if succeeds { is_theirs_to_change(staff, (old tx).members.get(id)) }
  claim if succeeds {
    is_last_decision(old db, db, (old tx).members.get(id)?.name, as_of)
  }

  access.permit_account_change(staff, tx, id)
  permission = decide(staff, edit db, email_of(tx, id), as_of)
  if is_disabled {
    members.disable(edit tx, id, permission, database)
  } else {
    members.enable(edit tx, id, permission, database)
  }

  db.decision_count
}

fn email_of(tx: Tx, id: Str) -> Text { tx.members.get(id)?.name else fail calls.not_found() }

// Only an owner decides who works in the shop. The ranks are written out, so that this doesn't rest
// on roles.stet.
spec fn is_theirs_to_change(staff: Staff, member: members.Member?) -> Bool {
  staff.role == 5 or member?.role is not some(1 | 2 | 5)
}
