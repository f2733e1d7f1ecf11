// The sheet that goes to the saw. If a change cancels the signatures, the list leaves the screen.
import icons { Icon }
import messages { translate }
import ../../src/cutting
import ./cutting_parts { BarMarks, Pieces, SawingPlan }
import ./front_view { FrontView }
import ./order_parts { Numbers, OrderHeading }
import ./shell { Shell }
import ./signatures { Signatures }

view CuttingScreen(id: Text) at "/orders/{id}/cutting-list" in Shell {
  live sheet = await Server.cutting.sheet(id)

  <title>"{translate("Cutting list")} {id}"</title>
  <main class="flow">
    <header>
      <OrderHeading order={@sheet.order}/>
      <div class="row screen-only">
        <a class="button" href="/orders/{id}">{translate("Back to the order")}</a>
        if @sheet.list is not none {
          <button class="primary" on.click={Window.print()}>
            <Icon name={icons.printer}/>{translate("Print")}
          </button>
        }
      </div>
    </header>
    if @sheet.list is some(list) {
      if @sheet.order.stage is :installed | :reopened_after_installation {
        <p class="alert warning" role="alert">
          {translate("This gate was marked as installed. Check before cutting it again.")}
        </p>
      }
      <div class="workbench">
        <div class="stack">
          <Pieces list={list}/>
          <SawingPlan patterns={list.patterns}/>
          if not list.marks.is_empty() {
            <BarMarks marks={list.marks} is_pair={list.gate.design.way.is_pair()}/>
          }
        </div>
        <div class="stack panel">
          <FrontView opening={list.gate.opening} design={list.gate.design}/>
          <Signatures shown={@sheet.order}/>
          <Numbers order={@sheet.order}/>
        </div>
      </div>
    } else {
      <p class="alert danger" role="alert">
        {translate("Don't cut. There's a cutting list only while both signatures stand.")}
      </p>
    }
  </main>
}
