// A gate's two drawings, and whether it clears the ground and fills its opening.
import icons { Icon }
import messages { translate }
import extra/zoomable { Zoomable }
import ../../share/gate { Design, Gate, Opening }
import ../../share/spacing { Spacing }
import ./front_view { FrontView }
import ./swing_view { SwingView }
import ./words { mm, way_name }

table Say                           | text: Literal? {
  clears(room: Text)                | `It clears the ground by {room}.`
  barely_clears(room: Text)         | `It clears the ground by only {room}. A pebble or a sagging hinge could stop it.`
  hits(rise: Text, clearance: Text) | `It would hit the ground, which rises {rise} under a gate that hangs at {clearance}.`
  wide_center(gap: Text)            | `The center gap comes to {gap}, which is wider than the largest gap.`
  rise_missing(way: Text)           | `The rise for {way} is missing. An installer has to measure it.`
}

Say is translated

// A gate with less room than this under it can still be signed, but gets a warning.
const comfortable_room = 10

pub view GateChecks(opening: Opening, design: Design?) {
  if design is some(chosen) {
    <GroundCheck gate={Gate { opening, design: chosen }}/>
    <Warnings design={chosen}/>
  }
  <section class="card stack">
    <h2>{translate("From the street")}</h2>
    <Zoomable class="zoomed" label={translate("Drawing")}>
      <FrontView opening={opening} design={design}/>
    </Zoomable>
    if design is some(chosen) { <WidthCheck gate={Gate { opening, design: chosen }}/> }
  </section>
  if design is some(chosen) and Gate { opening, design: chosen }.rise() is some(rise) {
    <section class="card stack">
      <hgroup>
        <h2>{translate("As it swings open")}</h2>
        <p>{translate("Heights are exaggerated.")}</p>
      </hgroup>
      <SwingView rise={rise} clearance={chosen.clearance}/>
    </section>
  }
}

view GroundCheck(gate: Gate) {
  if gate.rise() is some(rise) {
    <GroundVerdict rise={rise} clearance={gate.design.clearance}/>
  } else {
    <Verdict tone="danger">{say(:rise_missing(way_name(gate.design.way)))}</Verdict>
  }
}

view GroundVerdict(rise: Int, clearance: Int) {
  room = clearance - rise

  if room <= 0 {
    <Verdict tone="danger">{say(:hits(mm(rise), mm(clearance)))}</Verdict>
  } else if room < comfortable_room {
    <Verdict tone="warning">{say(:barely_clears(mm(room)))}</Verdict>
  } else {
    <Verdict tone="success">{say(:clears(mm(room)))}</Verdict>
  }
}

// Neither of these stops anyone from signing.
view Warnings(design: Design) {
  if design.way.is_outward() {
    <Verdict tone="warning">{translate("This gate opens over the sidewalk.")}</Verdict>
  }
  if design.clearance > design.largest_gap {
    <Verdict tone="warning">
      {translate("This clearance leaves more room under the gate than between its bars.")}
    </Verdict>
  }
}

view WidthCheck(gate: Gate) {
  if gate.spacing() is some(spaced) {
    <WidthSum gate={gate} spaced={spaced}/>
  } else {
    <Verdict tone="danger">
      {translate("These bars can't be spaced in this opening. Try narrower bars or a larger gap.")}
    </Verdict>
  }
  if gate.design.side_gap > gate.design.largest_gap {
    <Verdict tone="danger">{translate("The side gaps are wider than the largest gap.")}</Verdict>
  }
  if gate.real_center_gap() is some(gap) and gap > gate.design.largest_gap {
    <Verdict tone="danger">{say(:wide_center(mm(gap)))}</Verdict>
  }
}

// The total is added up from the terms that are shown, so that a person can check it.
view WidthSum(gate: Gate, spaced: Spacing) {
  (leaves, center_gap) = (gate.leaf_count(), gate.real_center_gap())
  terms = [
    (translate("Bars"), leaves * spaced.bar_count, spaced.bar_width),
    (translate("Gaps"), leaves * spaced.wide_gaps, spaced.gap + 1),
    (translate("Gaps"), leaves * spaced.narrow_gaps(), spaced.gap),
    (translate("Side gaps"), 2, gate.design.side_gap),
  ]

  <dl class="width-sum">
    for index, term in terms if term.1 > 0 key index {
      (label, count, width) = term
      <div><dt>{label}</dt><dd>"{count} × {mm(width)}"</dd></div>
    }
    if center_gap is some(gap) {
      <div><dt>{translate("Center gap")}</dt><dd>{mm(gap)}</dd></div>
    }
    <div class="total">
      <dt>{translate("Total")}</dt>
      <dd>{mm(terms.sum(((_, count, width)) => count * width) + (center_gap else 0))}</dd>
    </div>
  </dl>
}

view Verdict(tone: Literal, children: view()) {
  <div class="alert verdict {tone}">
    <Icon name={if tone == "success" { icons.circle_check } else { icons.triangle_alert }}/>
    <span>children()</span>
  </div>
}
