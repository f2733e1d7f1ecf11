// A user's own account.
import editing { Draft }
import messages { translate }
import widgets/toasts
import ../../src/account
import ../../src/late_requests { Counted }
import ../../src/state { UserName }
import ./layout { Field }
import ./shell { Shell }

view AccountScreen() at "/account" in Shell {
  live name = await Server.account.counted_name()

  <title>{translate("Account")}</title>
  <main class="flow narrow">
    <header><h1>{translate("Account")}</h1></header>
    <NameForm name={@name}/>
    <PasswordForm/>
  </main>
}

view NameForm(name: Counted<UserName>) {
  var draft = Draft.of(name)

  <form
    class="card"
    edits={edit @draft}
    key={1}
    on.submit={
      await Server.account.rename(form)
      toasts.show(translate("Your name has been saved."), kind: :success)
    }
  >
    <Field label={translate("The name that you sign with")} value={edit @draft.content} required/>
    <button>{translate("Save name")}</button>
  </form>
}

view PasswordForm() {
  <form
    class="card"
    on.submit={
      await Server.account.change_password(form)
      form.reset()
      toasts.show(translate("Your password has been changed."), kind: :success)
    }
  >
    <Field
      label={translate("Current password")}
      name="old_password"
      type="password"
      required
      autocomplete="current-password"
    />
    <Field
      label={translate("New password")}
      name="new_password"
      type="password"
      required
      autocomplete="new-password"
    />
    <button>{translate("Change password")}</button>
  </form>
}
