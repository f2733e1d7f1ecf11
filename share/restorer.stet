// Who it takes to go back to a version, if the person who's asking can't. An owner always can.
import calls { CallError }

pub type Restorer = installer | smith | owner_alone

// The server refuses with this, and the page shows its message in place of the button.
pub fn Restorer.refusal(self) -> CallError {
  match self {
    :installer => calls.forbidden(
      "Going back to this changes the measurements, so it takes an installer or an owner."
    )
    :smith =>
      calls.forbidden("Going back to this changes the design, so it takes a smith or an owner.")
    :owner_alone => calls.forbidden(
      "Going back to this changes the measurements and the design, so it takes an owner."
    )
  }
}
