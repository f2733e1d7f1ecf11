// The first screen, which lists the orders that the user may see.
import ../../src/order_book
import ./layout { Layout }

view HomeScreen() at "/" in Layout {
  live orders = await Server.order_book.list()

  <button on.click={Server.sign_out("/")}>"Sign out"</button>
  <ul class="list">
    for order in @orders { <li><h2>{order.details.title}</h2></li> }
  </ul>
}
