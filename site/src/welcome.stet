// What a visitor sees first.
import messages { translate }
import ../../share/gate { Design, Opening }
import ../../share/hanging { Rises }
import ./front_view { FrontView }
import ./sign_in { SignInForm }

const sample_opening = Opening { width: 3_000, rises: Rises { left_inward: 0 } }
const sample_design = Design { height: 1_700, clearance: 80, bar_width: 32, largest_gap: 110 }

pub view Welcome() {
  <div class="welcome">
    <div class="stack">
      <h1>{translate("Gates that fit the first time")}</h1>
      <p class="muted">
        {translate(
          "We measure your opening, draw your gate and check that it clears the ground. Nothing is cut until you and the smith have both signed."
        )}
      </p>
      <FrontView opening={sample_opening} design={sample_design}/>
    </div>
    <SignInForm/>
  </div>
}
