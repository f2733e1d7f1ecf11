// The first screen is the order book for the shop's staff, and their own gates for a customer.
import icons { Icon }
import messages { translate }
import ../../src/account
import ../../src/order_book { ListedOrder }
import ./front_view { FrontView }
import ./order_table { OrderTable, Pile }
import ./shell { Shell }
import ./words { StageBadge }

view HomeScreen(edit pile: Pile = :active) at "/" in Shell {
  live me = await Server.account.me()
  live orders = await Server.order_book.list()
  live heading = if @me.is_staff { translate("Order book") } else { translate("My gates") }

  <title>{@heading}</title>
  <main class="flow">
    <header>
      <h1>{@heading}</h1>
      <a class="button primary" href="/new-order">
        <Icon name={icons.plus}/>
        if @me.is_staff { {translate("New order")} } else { {translate("Ask for a gate")} }
      </a>
    </header>
    if @me.is_staff {
      <OrderTable orders={@orders} pile={edit @pile}/>
    } else if @orders.is_empty() {
      <p class="empty">{translate("Ask for a gate, and we'll come to measure the opening.")}</p>
    } else {
      <ul class="gate-cards">
        for order in @orders { <GateCard order={order}/> }
      </ul>
    }
  </main>
}

view GateCard(order: ListedOrder) {
  <li class="card">
    if order.opening is some(opening) {
      <FrontView opening={opening} design={order.design}/>
    } else {
      <div class="drawing unmeasured"><Icon name={icons.ruler}/></div>
    }
    <h2><a href="/orders/{order.id}">{order.details.title}</a></h2>
    <p class="muted">{order.details.address}</p>
    <StageBadge stage={order.stage}/>
  </li>
}
