// Choosing whom an order is for, or inviting them if they have no account yet.
import messages { translate }
import text_search
import widgets/combobox { Option }
import ../../src/people
import ./invite_dialog { Invitee }

// The address tells apart two people who have the same name.
fn option_for(id: Str, name: Str, email: Str) -> Option {
  Option { value: id, label: "{name} ({email})" }
}

pub view CustomerPicker(invited: Invitee?, on.invite) {
  var search = ""
  live everyone = Server.people.list()
  live options = @everyone.map(listed => {
    listed
      .filter(person => not person.is_disabled)
      .map(person => option_for(person.id, person.name, person.email))
      .filter(option => text_search.contains(option.label, @search))
  })

  <div class="customer-picker">
    <label>
      {translate("Customer")}
      <combobox.SearchableSelect
        name="customer_id"
        options={@options}
        initial={invited.map(it => option_for(it.id, it.name, it.email))}
        required
        on.search={@search = value}
      />
    </label>
    <button type="button" class="link" on.click={on.invite()}>
      {translate("Add a new customer")}
    </button>
  </div>
}
