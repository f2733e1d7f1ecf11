// Choosing the customer when the shop takes an order.
import test_tabs { BrowserTab, css }
import server/scenarios
import ../account { joined, signed_in }
import ../main { play }
import ../order { Details }
import ../order_book

with scenarios

fn add(tab: BrowserTab, name: Str, email: Str) {
  tab.click("Add a new customer")
  tab.type("Their name", name)
  tab.type("Their email", email)
  tab.click("Invite")
}

fn pick(tab: BrowserTab, name: Str, email: Str) {
  tab.type("Customer", email.cut('@').0)
  tab.click("{name} ({email})")
}

test "a customer who's added again after another was picked gets the order" with test_tabs {
  play(() => {
    (carla, owner) = (joined("carla"), signed_in("admin"))
    tab = owner.open_tab("/new-order")
    tab.type("Which gate", "Patio")
    add(tab, "Diego", "diego@example.com")
    pick(tab, "carla", "carla@example.com")
    add(tab, "Diego", "diego@example.com")
    expect tab.value("Customer") == "Diego (diego@example.com)"
    expect tab.value("Which gate") == "Patio"

    tab.type("Address", "Morelos 4")
    tab.click("Open order")
    expect owner.send(Server.order_book.list()).map(it => "{it.customer}: {it.details.title}")
      == ["Diego: Patio"]
    expect carla.send(Server.order_book.list()).is_empty()
  })
}

type Invitee = diego | elena

// A family may share a mailbox, so an address can be added again under another name.
type Step =
  | add(who: Invitee, is_renamed: Bool)
  | pick(Invitee)
  | pick_carla
  | start_adding_and_cancel
  | search_and_give_up

type Steps = List<Step> where it.size <= 6

test "an order belongs to whoever was last picked or added" (steps: Steps) with test_tabs {
  set_time_limit(5m)
  play(() => {
    (_, owner) = (joined("carla"), signed_in("admin"))
    tab = owner.open_tab("/new-order")
    tab.type("Which gate", "Patio")
    tab.type("Address", "Morelos 4")
    tab.type("Phone (optional)", "555 0100")
    var names = Map<Invitee, Text>(), chosen: (Text, Text) = ("", "")
    for step in [Step.add(:diego, false)] + steps {
      match step {
        :add(who, is_renamed) => {
          names[who] = if is_renamed { "{who} Luna" } else { "{who} Soto" }
          chosen = (names.get(who) else panic("it was just put there"), "{who}@example.com")
          add(tab, chosen.0, chosen.1)
        }
        :pick(who) => {
          chosen = (names.get(who) else continue, "{who}@example.com")
          pick(tab, chosen.0, chosen.1)
        }
        :pick_carla => {
          chosen = ("carla", "carla@example.com")
          pick(tab, chosen.0, chosen.1)
        }
        :start_adding_and_cancel => {
          tab.click("Add a new customer")
          tab.click("Cancel")
        }
        :search_and_give_up => {
          tab.type("Customer", "adm")
          for _ in 0..2 { tab.press_in("Customer", "escape") }
        }
      }

      expect tab.value("Customer") == "{chosen.0} ({chosen.1})"
    }

    tab.click("Open order")
    expect owner.send(Server.order_book.list()).map(it => (it.customer, it.details))
      == [(chosen.0, Details { title: "Patio", address: "Morelos 4", phone: "555 0100" })]
  })
}

test "adding a customer at an address that's still invited renames them, on earlier orders too"
    with test_tabs {
  play(() => {
    tab = signed_in("admin").open_tab("/")
    for (name, title) in [("Diego Luna", "Patio"), ("Ana Soto", "Garage")] {
      tab.click("New order")
      add(tab, name, "casa@example.com")
      tab.type("Which gate", title)
      tab.type("Address", "Morelos 4")
      tab.click("Open order")
      expect tab.has_text(css("hgroup p"), name)
      tab.click("Order book")
    }

    expect tab.texts(css(".row-link")) == ["Garage", "Patio"]
    expect tab.texts(css("tbody tr > :nth-child(2)")) == ["Ana Soto", "Ana Soto"]
    tab.click("People")
    expect tab.texts(css("tbody tr > :first-child")) == ["Admin", "Ana Soto"]
  })
}
