// Choosing whom an order is for, or inviting them if they have no account yet.
import messages { translate }
import text_search
import widgets/combobox { Option }
import widgets/dialog
import ../../src/account { UserName }
import ../../src/people
import ./layout { Field }

// The address tells apart two people who have the same name.
fn option_for(id: Str, name: Str, email: Str) -> Option {
  Option { value: id, label: "{name} ({email})" }
}

pub view CustomerPicker(initial: Option?, on.invite) {
  var search = ""
  live everyone = Server.people.list()
  live options = @everyone.map(listed => {
    listed
      .filter(person => not person.is_disabled)
      .map(person => option_for(person.id, person.name, person.email))
      .filter(option => text_search.contains(option.label, @search))
  })

  <div>
    <label>
      {translate("Customer")}
      <combobox.SearchableSelect
        name="customer_id"
        options={@options}
        initial={initial}
        required
        on.search={@search = value}
      />
    </label>
    <button type="button" class="link" on.click={on.invite()}>
      {translate("Add a new customer")}
    </button>
  </div>
}

pub view NewCustomer(on.invited: Option, on.close) {
  fn invite(name: UserName, email: Text) {
    id = await Server.people.invite(name, email, :customer)
    await on.invited(option_for(id, name, email))
    await on.close()
  }

  <dialog.Dialog aria-label={translate("Add a new customer")} on.close={on.close()}>
    <form on.submit={await invite(form)}>
      <h2>{translate("Add a new customer")}</h2>
      <p class="muted">
        {translate(
          "We'll email them a link to choose a password, so that they can see and sign their gate."
        )}
      </p>
      <Field label={translate("Their name")} name="name" required autocomplete="off"/>
      <Field
        label={translate("Their email")}
        name="email"
        type="email"
        required
        autocomplete="off"
      />
      <footer>
        <button class="primary">{translate("Invite")}</button>
        <button type="button" on.click={on.close()}>{translate("Cancel")}</button>
      </footer>
    </form>
  </dialog.Dialog>
}
