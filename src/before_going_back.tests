// The server starts on a data folder that commit b4316ee saved, before anyone could go back. After
// `shop.with_thin_bars_and_two_rises`, the smith changed the height to 2,000, and then the customer
// corrected the title from "Driveway" to "Garage".
import test_tabs
import server/scenarios
import ./account { signed_in }
import ./main { play_on }
import ./order { Details }
import ./screens/page { press_entry, question_on, standing_on }
import ./shop { first_design, hidalgo, thin_bars, two_rises }

const spare_log: [u8] = embed "earlier_data/before_going_back/state.0"
const log: [u8] = embed "earlier_data/before_going_back/state.1"
const id = "VHCR-5NJ7"

test "a smith goes back to an entry that an earlier release saved, and the title stays"
    with scenarios, test_tabs {
  play_on([("data/state.0", spare_log), ("data/state.1", log)], () => {
    smith = signed_in("sergio")
    tab = smith.open_tab("/orders/{id}")
    press_entry(tab, first_design)
    expect question_on(tab) == ["Gate height | 2,000 mm | 1,800 mm"]
    tab.click("Yes, go back")
    expect standing_on(tab) == "To sign, Revision 4"
    shown = shop.look(smith, id)
    expect shown.opening == two_rises and shown.design == thin_bars
    expect shown.details == Details { ..hidalgo, title: "Garage" }
  })
}
