import test_tabs { css }
import server/scenarios { becomes_true, wait }
import /share/gate { Design, plain_bars }
import ../main { play }
import ../shop { Shop }
import ./page { hold_up, standing_on }

test "a customer asks for a change, and sees just what the smith changed"
    with scenarios, test_tabs {
  play(() => {
    Shop { customer, smith, id, .. } = shop.with_plain_bars_signed()
    tab = customer.open_tab("/orders/{id}")
    tab.type("Message", "The dog would get through.")
    tab.click("Send")
    expect tab.value("Message") == ""
    expect tab.has_text(css(".timeline .message"), "carla · Customer · Mar 1, 2027")

    shop.design(smith, id, Design { ..plain_bars, largest_gap: 80 })
    expect becomes_true(15s, () => tab.is_visible("Changed the design."))
    expect tab.texts(css(".timeline p")) == [
      "The change canceled the signatures.",
      "Changed the design.",
      "The dog would get through.",
      "Signed revision 2 as the smith.",
      "Signed revision 2 as the customer.",
      "Designed the gate.",
      "Measured the opening.",
      "Opened the order.",
    ]
    expect tab.texts(css(".timeline b")).join(" ")
      == "sergio sergio carla sergio carla sergio ivan carla"
    expect tab.texts(css("li:nth-child(2) .change")) == ["Largest gap: 110 mm → 80 mm"]
    expect tab.texts(css("li:nth-child(7) .change"))
      == ["Opening width: 3,000 mm", "Rise for left inward: 60 mm"]
  })
}

test "a late message that was sent again is there twice, and changes nothing else"
    with scenarios, test_tabs {
  play(() => {
    Shop { customer, id, .. } = shop.with_thin_bars_signed()
    phone = customer.open_tab("/orders/{id}", browser: "phone")
    phone.type("Message", "In black")
    hold_up(phone, "Send")
    laptop = customer.open_tab("/orders/{id}")
    laptop.type("Message", "In black")
    laptop.click("Send")
    expect laptop.texts(css(".timeline .message p")) == ["In black"]

    wait(1m)
    expect laptop.texts(css(".timeline .message p")) == ["In black", "In black"]
    expect standing_on(laptop) == "Ready to cut, Revision 2"
  })
}
