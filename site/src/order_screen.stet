// One order, with its drawings, its signatures and its history.
import messages { translate }
import ../../src/order_book { ShownOrder }
import ./gate_checks { GateChecks }
import ./order_menu { OrderMenu }
import ./order_parts { Numbers, OrderHeading }
import ./shell { Shell }
import ./signatures { Signatures }
import ./timeline { Timeline }
import ../../src/history

view OrderScreen(id: Text) at "/orders/{id}" in Shell {
  live order = await Server.order_book.get(id)
  live entries = await Server.history.list(id)

  <title>{@order.details.title}</title>
  <main class="flow">
    <header>
      <OrderHeading order={@order}/>
      <div class="row screen-only"><OrderMenu order={@order}/><NextStep order={@order}/></div>
    </header>
    <div class="workbench">
      <div class="stack">
        if @order.opening is some(opening) {
          <GateChecks opening={opening} design={@order.design}/>
        } else {
          <p class="empty">
            {translate("The gate will be drawn here once its opening is measured.")}
          </p>
        }
      </div>
      <div class="stack panel">
        <Signatures shown={@order}/>
        <Numbers order={@order}/>
      </div>
      <Timeline order={@order} entries={@entries}/>
    </div>
  </main>
}

view NextStep(order: ShownOrder) {
  if order.stage is :to_measure and order.allowed.has(:measure) {
    <a class="button primary" href="/orders/{order.id}/measure">
      {translate("Measure the opening")}
    </a>
  } else if order.stage is :to_design | :to_redesign and order.allowed.has(:design) {
    <a class="button primary" href="/orders/{order.id}/design">{translate("Design the gate")}</a>
  } else if order.stage is :approved | :reopened_after_installation | :installed {
    <a class="button primary" href="/orders/{order.id}/cutting-list">{translate("Cutting list")}</a>
  }
}
