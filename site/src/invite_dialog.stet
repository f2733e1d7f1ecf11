// Inviting someone, from the list of people or while taking their order.
import messages { translate }
import widgets/dialog
import ../../src/people
import ../../src/roles { Role }
import ../../src/state { UserName }
import ./layout { Field }
import ./words { role_name }

pub data Invitee { id: Text, name: Text, email: Text }

pub view InviteDialog(asks_role: Bool = false, on.invited: Invitee, on.close) {
  // Until this has come, the page has seen no decisions.
  live as_of = Server.people.decision_count()

  fn invite(name: UserName, email: Text, role: Role = :customer) {
    id = await Server.people.invite(@as_of else 0, name, email, role)
    await on.invited(Invitee { id, name, email })
    await on.close()
  }

  <dialog.Dialog aria-label={translate("Invitation")} on.close={on.close()}>
    <form on.submit={await invite(form)}>
      <h2>{translate("Invitation")}</h2>
      <p class="muted">{translate("We'll email them a link to choose a password.")}</p>
      <Field label={translate("Their name")} name="name" required autocomplete="off"/>
      <Field
        label={translate("Their email")}
        name="email"
        type="email"
        required
        autocomplete="off"
      />
      if asks_role {
        <label>
          {translate("Their role")}
          <select name="role">
            for role in Role.all { <option value={role}>{role_name(role)}</option> }
          </select>
        </label>
        <p class="muted">
          {translate("An owner can demote or disable any other owner, including you.")}
        </p>
      }
      <footer>
        <button class="primary">{translate("Invite")}</button>
        <button type="button" on.click={on.close()}>{translate("Cancel")}</button>
      </footer>
    </form>
  </dialog.Dialog>
}
