// The staff's list of accounts. For anyone else the query is refused, and they get the error page.
import icons { Icon }
import messages { translate }
import extra/data_table
import widgets/menus
import ../../src/account
import ../../src/people { Person }
import ../../src/roles { Role }
import ./invite_dialog { InviteDialog }
import ./shell { Shell }
import ./words { role_name }

table Say             | text: Literal? {
  manage(email: Text) | `Manage {email}`
}

Say is translated

view PeopleScreen() at "/people" in Shell {
  live everyone = await Server.people.list()
  live as_of = await Server.people.decision_count()
  live me = await Server.account.me()
  live columns = [
    data_table.column("name", translate("Name"), cell_class: "wrap"),
    data_table.column("email", translate("Email")),
    data_table.column("role", translate("Role"), searchable: false),
    data_table.actions_column(translate("Manage")),
  ]
  live table = data_table.table(@everyone, person => person.id, @columns, default_sort: "-role")
  var is_inviting = false

  <title>{translate("People")}</title>
  <main class="flow">
    <header>
      <h1>{translate("People")}</h1>
      <button class="primary" on.click={@is_inviting = true}>{translate("Invite someone")}</button>
    </header>
    <data_table.Search table={@table}/>
    <data_table.Table table={@table} label={translate("People")}>
      view cell(person, field) {
        match field {
          "role" => <Standing person={person}/>
          "actions" => if person.may_change {
            <PersonMenu person={person} as_of={@as_of} is_owner={@me.role is :owner}/>
          }
          else => "{@table.cell_text(person, field)}"
        }
      }
    </data_table.Table>
    <data_table.Footer table={@table}/>
    if @is_inviting {
      <InviteDialog asks_role={@me.role is :owner} on.close={@is_inviting = false}/>
    }
  </main>
}

view Standing(person: Person) {
  <span class="row">
    {role_name(person.role)}
    if person.is_invited { <span class="badge">{translate("Invited")}</span> }
    if person.is_disabled { <span class="badge danger">{translate("Disabled")}</span> }
  </span>
}

type Decision = role(Role) | disabled(Bool) | withdrawn

view PersonMenu(person: Person, as_of: Int, is_owner: Bool) {
  var as_of_answer = 0

  // On a slow network, a second decision can be made before the first is answered. It waits for
  // that answer's `as_of`, or else the first would make it look out of date.
  action decide(decision: Decision, as_of_press: Int) {
    queue if running

    latest_as_of = max(as_of_press, @as_of_answer)
    match decision {
      :role(role) => @as_of_answer = await Server.people.set_role(latest_as_of, person.id, role)
      :disabled(is_disabled) =>
        @as_of_answer = await Server.people.set_disabled(latest_as_of, person.id, is_disabled)
      :withdrawn => await Server.people.withdraw(latest_as_of, person.id)
    }
  }

  <menus.Menu class="ghost icon" aria-label={say(:manage(person.email))}>
    view label() { <Icon name={icons.ellipsis}/> }
    for role in Role.all if is_owner {
      <menus.RadioItem checked={role == person.role} on.click={decide(:role(role), as_of)}>
        {role_name(role)}
      </menus.RadioItem>
    }
    if is_owner { <hr/> }
    <menus.MenuItem on.click={decide(:disabled(not person.is_disabled), as_of)}>
      if person.is_disabled { {translate("Enable")} } else { {translate("Disable")} }
    </menus.MenuItem>
    if person.is_invited {
      <menus.MenuItem on.click={decide(:withdrawn, as_of)}>
        {translate("Withdraw the invitation")}
      </menus.MenuItem>
    }
  </menus.Menu>
}
