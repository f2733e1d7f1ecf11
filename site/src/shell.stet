// The frame around the screens that need an account.
import avatar { Avatar }
import icons { Icon }
import messages { translate }
import router
import widgets/dialog
import widgets/toasts
import ../../src/account
import ./layout { Brand, LanguageLink, Layout }
import ./words { role_name }

pub view Shell(children: view()) in Layout {
  live me = await Server.account.me()
  live section: Text = router.segments().first() else "orders"

  task live { await Server.follow_changes() }

  <div class="shell">
    <header class="dark">
      <Brand/>
      <nav>
        <a href="/" aria-current={if @section == "orders" { "page" }}>
          <Icon name={icons.fence}/>
          if @me.is_staff { {translate("Order book")} } else { {translate("My gates")} }
        </a>
        if @me.is_staff {
          <a href="/people" aria-current={if @section == "people" { "page" }}>
            <Icon name={icons.users}/>{translate("People")}
          </a>
        }
        <a href="/account" aria-current={if @section == "account" { "page" }}>
          <Icon name={icons.circle_user}/>{translate("Account")}
        </a>
      </nav>
      <div class="row">
        <Avatar name={@me.name}/>
        <span class="signed-in wide-only">{@me.name}<small>{role_name(@me.role)}</small></span>
        <LanguageLink/>
        <button class="ghost small" on.click={Server.sign_out("/")}>{translate("Sign out")}</button>
      </div>
    </header>
    children()
  </div>
  <dialog.ConfirmDialog/>
  <toasts.ToastList/>
}
