import test_tabs { css }
import server/scenarios { anonymous, kill, start }
import ./account { joined }
import ./main { play }
import ./order_book

pub const driveway = Details { title: "Driveway", address: "Calle Hidalgo 12", phone: "" }

test "an order is opened once, even if it's sent again after the server is killed" with scenarios {
  play(() => {
    carla = joined("carla")
    same_call = carla.with_header("idempotency-key", "k1")
    id = same_call.send(Server.intake.request(driveway))
    kill()
    start([])
    expect same_call.send(Server.intake.request(driveway)) == id
    expect carla.send(Server.order_book.list()).map(it => it.id) == [id]
    expect anonymous().send(Server.order_book.list()) fails e and e.kind is :signed_out
  })
}

test "a customer's gates are listed newest first, without anyone else's" with scenarios, test_tabs {
  play(() => {
    (carla, diego) = (joined("carla"), joined("diego"))
    _ = carla.send(Server.intake.request(driveway))
    _ = diego.send(Server.intake.request(Details { ..driveway, title: "Garage" }))
    _ = carla.send(Server.intake.request(Details { ..driveway, title: "Patio" }))
    expect carla.open_tab("/").texts(css("li h2")) == ["Patio", "Driveway"]
  })
}
