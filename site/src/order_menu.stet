// The things that are only done to an order now and then.
import calls
import icons { Icon }
import messages { translate }
import widgets/dialog
import widgets/menus
import ../../src/closing
import ../../src/order_book { ShownOrder }
import ./stamp { stamp_of }

pub view OrderMenu(order: ShownOrder) {
  live stamp = calls.deciding_on(stamp_of(order))

  fn cancel() {
    is_sure = await dialog.confirm(
      translate("Cancel this order?"),
      detail: translate("Any signatures are canceled too. A smith can reopen it later."),
      accept: translate("Cancel it"),
      decline: translate("Keep it"),
      is_destructive: true,
    )
    if is_sure { await Server.closing.cancel(@stamp.seen) }
  }

  if order.allowed.has(:correct) {
    <menus.Menu>
      view label() { {translate("More")} <Icon name={icons.chevron_down}/> }
      <menus.MenuLink href="/orders/{order.id}/details">
        {translate("Correct the details")}
      </menus.MenuLink>
      if order.allowed.has(:cancel) {
        <menus.MenuItem on.click={await cancel()}>{translate("Cancel the order")}</menus.MenuItem>
      }
    </menus.Menu>
  }
  if order.allowed.has(:mark_installed) {
    <button on.click={await Server.closing.mark_installed(@stamp.seen)}>
      {translate("Mark as installed")}
    </button>
  }
  if order.allowed.has(:reopen) {
    <button on.click={await Server.closing.reopen(@stamp.seen)}>{translate("Reopen")}</button>
  }
}
