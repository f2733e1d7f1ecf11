// The screens where an opening is measured and a gate is designed. Each draws the gate as it's
// typed.
import editing { Draft }
import messages { translate }
import router
import ../../share/design_entry { DesignEntry }
import ../../share/gate { Design, Opening }
import ../../share/hanging { Level, Rises, Way }
import ../../src/order_book { ShownOrder }
import ./center_gap_field { CenterGapField }
import ./gate_checks { GateChecks }
import ./layout { LengthField }
import ./order_parts { OrderHeading }
import ./shell { Shell }
import ./words { mm, rise_label, way_name }
import ../../src/gates

view MeasureScreen(id: Text) at "/orders/{id}/measure" in Shell {
  live order = await Server.order_book.get_to_change(id, :measure)
  var draft = Draft.of(@order.counted_opening)

  <Workbench order={@order} opening={@draft.content.value()} design={@order.design}>
    <form
      class="card"
      edits={edit @draft}
      key={id}
      on.submit={
        await Server.gates.measure(id, form)
        router.return_to("/orders/{id}")
      }
    >
      <h2>{translate("Measure the opening")}</h2>
      <LengthField
        label={translate("Opening width")}
        hint={translate("From post to post, where it's narrowest.")}
        value={edit @draft.content.width}
        required
      />
      <RiseFields rises={edit @draft.content.rises}/>
      <SaveButtons order={@order}/>
    </form>
  </Workbench>
}

view RiseFields(edit rises: Draft<Rises>) {
  <fieldset name="rises">
    <legend>{translate("Ground rise")}</legend>
    <small class="muted">
      {translate(
        "From the ground at the hinge post up to the highest point under the swing. Enter 0 if it's level or falls away."
      )}
    </small>
    <small class="muted">
      {translate("For a pair, measure from the ground at the left post, and cover both swings.")}
    </small>
    <small class="muted">
      {translate(
        "Left and right are as seen from the street. Leave a way blank if you didn't measure it."
      )}
    </small>
    <LengthField label={rise_label(:left_inward)} value={edit @rises.left_inward}/>
    <LengthField label={rise_label(:left_outward)} value={edit @rises.left_outward}/>
    <LengthField label={rise_label(:right_inward)} value={edit @rises.right_inward}/>
    <LengthField label={rise_label(:right_outward)} value={edit @rises.right_outward}/>
    <LengthField label={rise_label(:pair_inward)} value={edit @rises.pair_inward}/>
    <LengthField label={rise_label(:pair_outward)} value={edit @rises.pair_outward}/>
  </fieldset>
}

view DesignScreen(id: Text) at "/orders/{id}/design" in Shell {
  live order = await Server.order_book.get_to_change(id, :design)
  var draft = Draft.of(@order.counted_design).preset((edit new) => {
    if @order.design is none {
      new.content.set(suggestion(@order.opening?.rises.left_inward))
    }
  })

  live is_pair = @draft.content.way.value()?.is_pair() == true
  var was_pair_at_save = false  // CenterGapField says why it needs this.

  <Workbench order={@order} opening={@order.opening} design={@draft.content.value()?.design()}>
    <form
      class="card"
      edits={edit @draft}
      key={id}
      on.submit={
        @was_pair_at_save = @is_pair
        await Server.gates.design(id, form)
        router.return_to("/orders/{id}")
      }
    >
      <h2>{translate("Design the gate")}</h2>
      <WayField way={edit @draft.content.way} rises={@order.opening?.rises}/>
      <LengthField
        label={translate("Gate height")}
        hint={translate("From its bottom edge to its top.")}
        value={edit @draft.content.height}
        required
      />
      <LengthField
        label={translate("Ground clearance")}
        hint={
          if @is_pair {
            translate("Under the gate, at the left post. The leaves hang level with each other.")
          } else {
            translate("Under the gate, at the hinge post.")
          }
        }
        value={edit @draft.content.clearance}
        required
      />
      <LengthField
        label={translate("Bar width")}
        hint={translate("The frame is of the same square bar.")}
        value={edit @draft.content.bar_width}
        required
      />
      <LengthField
        label={translate("Largest gap")}
        hint={translate("No two bars will be further apart.")}
        value={edit @draft.content.largest_gap}
        required
      />
      <LengthField
        label={translate("Side gap")}
        hint={translate("At each post, for the hinges and the latch.")}
        value={edit @draft.content.side_gap}
        required
      />
      <CenterGapField draft={edit @draft} order={@order} was_pair_at_save={@was_pair_at_save}/>
      <SaveButtons order={@order}/>
    </form>
  </Workbench>
}

view WayField(edit way: Draft<Way>, rises: Rises?) {
  <fieldset class="ways">
    <legend>{translate("Way of hanging")}</legend>
    <small class="muted">
      {translate("As seen from the street, with the ground's rise under each.")}
    </small>
    for choice in Way.all {
      <label>
        <input type="radio" value={choice.name} checked={edit @way}/>
        <span>{way_name(choice)}</span>
        if rises?.under(choice) is some(rise) {
          <b class="rise">{mm(rise)}</b>
        } else {
          <span class="rise muted">{translate("not measured")}</span>
        }
      </label>
    }
  </fieldset>
}

// A first design starts as an ordinary gate, which clears the ground if its rise is known.
fn suggestion(measured: Level?) -> DesignEntry {
  clearance: Level = if measured is some(rise) { Level.of(rise + 30) else rise } else { 30 }
  DesignEntry.of(Design { height: 1_800, clearance, bar_width: 25, largest_gap: 100 })
}

view Workbench(order: ShownOrder, opening: Opening?, design: Design?, children: view()) {
  <title>{order.details.title}</title>
  <main class="flow">
    <header><OrderHeading order={order}/></header>
    <div class="workbench">
      <div class="panel">children()</div>
      <div class="stack">
        if opening is some(measured) {
          <GateChecks opening={measured} design={design}/>
        } else {
          <p class="empty">{translate("Enter the width and a rise to see the opening.")}</p>
        }
      </div>
    </div>
  </main>
}

view SaveButtons(order: ShownOrder) {
  if order.stage is :approved | :reopened_after_installation {
    <p class="alert warning">
      {translate(
        "Saving a change cancels both signatures and withdraws the cutting list. Tell whoever is cutting."
      )}
    </p>
  } else if order.stage is :awaiting_smith | :awaiting_customer {
    <p class="alert warning">{translate("Saving a change cancels the signature on this gate.")}</p>
  }
  <footer>
    <button class="primary">{translate("Save")}</button>
    <button type="button" on.click={router.return_to("/orders/{order.id}")}>
      {translate("Cancel")}
    </button>
  </footer>
}
