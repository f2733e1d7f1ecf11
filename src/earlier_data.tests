// The server starts on a data folder that another release saved, since its own rules would never
// let it save these rows. That was commit e6364ca, changed so that `cancel` kept the signatures.
// Carla and an owner signed two orders like `shop.with_thin_bars_signed`'s. One was then canceled,
// and the other had its address corrected and was installed.
import test_tabs { css }
import server/scenarios { TestClient }
import ./account { signed_in }
import ./closing
import ./cutting
import ./main { play_on }
import ./people { invited }
import ./roles { Role }
import ./shop { stage, version }

with scenarios

const log: [u8] = embed "earlier_data/state.0"
const spare_log: [u8] = embed "earlier_data/state.1"
const log_end: [u8] = embed "earlier_data/state.end"

const canceled_id = "4N98-8K9H"
const installed_id = "KMMV-6X3T"

fn as_owner(scene: fn(TestClient)) {
  files = [("data/state.0", log), ("data/state.1", spare_log), ("data/state.end", log_end)]
  play_on(files, () => scene(signed_in("admin")))
}

test "nobody gets a cutting list for a canceled order that was saved with its signatures"
    with test_tabs {
  as_owner(owner => {
    (person, _) = invited("ann", each(Role.installer, Role.smith, Role.owner))
    sheet = person.send(Server.cutting.sheet(canceled_id))
    expect sheet.order.stage is :canceled
    expect sheet.order.customer_signature is not none and sheet.order.smith_signature is not none
    expect sheet.list is none

    tab = owner.open_tab("/orders/{canceled_id}/cutting-list")
    expect tab.screen().contains("Don't cut.") and tab.count(css(".pieces")) == 0
  })
}

test "reopening such an order doesn't bring its cutting list back" {
  as_owner(owner => {
    owner.send(Server.closing.reopen(version(owner, canceled_id)))
    expect owner.send(Server.cutting.sheet(canceled_id)).list is none
    expect stage(owner, canceled_id) is :to_sign
  })
}

test "a gate that an earlier release installed is remembered as installed" with test_tabs {
  as_owner(owner => {
    tab = owner.open_tab("/orders/{installed_id}/cutting-list")
    expect tab.has_text(css(".alert"), "This gate was marked as installed.")
    owner.send(Server.closing.reopen(version(owner, installed_id)))
    expect stage(owner, installed_id) is :reopened_after_installation
  })
}

test "a correction that an earlier release saved reads as it did" with test_tabs {
  as_owner(owner => {
    tab = owner.open_tab("/orders/{installed_id}")
    expect tab.texts(css(".timeline li:nth-child(2) p")) == ["Corrected the order's details."]
    expect tab.count(css("li:nth-child(2) .change")) == 0
  })
}
