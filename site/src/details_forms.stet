// The screens that open an order and correct its details.
import editing { Draft }
import messages { translate }
import router
import ../../src/account
import ../../src/intake
import ../../src/order { Details }
import ../../src/order_book
import ./customer_picker { CustomerPicker }
import ./invite_dialog { InviteDialog, Invitee }
import ./layout { Field }
import ./shell { Shell }

view NewOrderScreen() at "/new-order" in Shell {
  live me = await Server.account.me()
  live heading = if @me.is_staff { translate("New order") } else { translate("Ask for a gate") }

  <title>{@heading}</title>
  <main class="flow narrow">
    <header><h1>{@heading}</h1></header>
    if @me.is_staff { <CounterForm/> } else { <RequestForm/> }
  </main>
}

view RequestForm() {
  var draft = Draft<Details>.blank()

  <form
    class="card"
    edits={edit @draft}
    key={1}
    on.submit={
      id = await Server.intake.request(form)
      router.replace("/orders/{id}")
    }
  >
    <DetailsFields details={edit @draft}/>
    <button class="primary">{translate("Send request")}</button>
  </form>
}

view CounterForm() {
  var draft = Draft<Details>.blank()
  var is_inviting = false
  var invited: Invitee? = none

  // The picker starts over at each invitation, even of the same person, since someone else may
  // have been picked in between.
  var invitation_count = 0

  <form
    class="card"
    edits={edit @draft}
    key={1}
    on.submit={
      id = await Server.intake.open_for(form)
      router.replace("/orders/{id}")
    }
  >
    <CustomerPicker invited={@invited} key={@invitation_count} on.invite={@is_inviting = true}/>
    <DetailsFields details={edit @draft}/>
    <button class="primary">{translate("Open order")}</button>
  </form>
  if @is_inviting {
    <InviteDialog
      on.invited={
        @invited = value
        @invitation_count += 1
      }
      on.close={@is_inviting = false}
    />
  }
}

view CorrectScreen(id: Text) at "/orders/{id}/details" in Shell {
  live shown = await Server.order_book.get_to_change(id, :correct)
  var draft = Draft.of(@shown.counted_details)

  <title>{translate("Correct the details")}</title>
  <main class="flow narrow">
    <header><h1>{translate("Correct the details")}</h1></header>
    <form
      class="card"
      edits={edit @draft}
      key={id}
      on.submit={
        await Server.intake.correct(id, form)
        router.return_to("/orders/{id}")
      }
    >
      // The address isn't locked, so that they can undo what they typed before the measuring.
      if not @shown.allowed.has(:change_address) {
        <p class="alert">
          {translate(
            "Now that the opening is measured, only the shop can change the address. Write to the shop to change it."
          )}
        </p>
      }
      <DetailsFields details={edit @draft.content}/>
      <footer>
        <button class="primary">{translate("Save")}</button>
        <button type="button" on.click={router.return_to("/orders/{id}")}>
          {translate("Cancel")}
        </button>
      </footer>
    </form>
  </main>
}

view DetailsFields(edit details: Draft<Details>) {
  <Field
    label={translate("Which gate")}
    placeholder={translate("Driveway gate")}
    value={edit @details.title}
    required
  />
  <Field label={translate("Address")} value={edit @details.address} required/>
  <Field label={translate("Phone (optional)")} type="tel" value={edit @details.phone}/>
}
