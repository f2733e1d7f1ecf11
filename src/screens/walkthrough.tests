// The order that README.md walks through, step by step.
import test_tabs { css, open_tab }
import server/scenarios { checkpoint }
import ../account { mailed_code, sign_in_by_form }
import ../main { play }
import ./page { pieces_on, standing_on }

test "an owner takes an order from the counter to its cutting list" with scenarios, test_tabs {
  play(() => {
    (office, since) = (open_tab("/"), checkpoint())
    sign_in_by_form(office, "admin", "a-password")
    office.click("New order")
    office.click("Add a new customer")
    office.type("Their name", "Carla")
    office.type("Their email", "carla@example.com")
    office.click("Invite")
    office.type("Which gate", "Driveway")
    office.type("Address", "Hidalgo 12")
    office.click("Open order")
    invitation_code = mailed_code("carla", since)

    office.click("Measure the opening")
    office.type("Opening width", "3000")
    office.type("Rise for left inward", "40")
    office.click("Save")

    office.click("Design the gate")
    office.type("Gate height", "1800")
    office.type("Ground clearance", "60")
    office.type("Bar width", "20")
    office.type("Largest gap", "100")
    office.type("Side gap", "10")
    expect office.is_visible("It clears the ground by 20 mm.")
    office.click("Save")
    office.click("Sign this gate")
    office.click("Sign")
    expect standing_on(office) == "Customer to sign, Revision 2"

    home = open_tab("/reset#{invitation_code}", browser: "private")
    home.type("Password", "carla-pw")
    home.click("Set password")
    home.click("Sign in with it")
    sign_in_by_form(home, "carla", "carla-pw")
    expect home.texts(css("h1")) == ["My gates"]
    home.click("Driveway")
    home.click("Sign this gate")
    home.click("Sign")
    expect standing_on(home) == "Ready to cut, Revision 2"

    home.click("Cutting list")
    expect pieces_on(home) == "2|1,800 mm|2|2,940 mm|24|1,760 mm"
    expect home.screen().contains("Take 10 lengths of 6,000 mm.")
  })
}
