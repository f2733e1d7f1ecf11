// The design form's field for the center gap, which is shown only for a pair.
//
// The draft has a center gap whatever its way, so that two people's changes always merge into a
// gate. One leaf is saved without it (share/design_entry.stet). So what was typed is still there
// after trying one leaf, and this file's job is to keep it from stopping a save while it's unseen.
import editing { Draft }
import messages { translate }
import ../../share/design_entry { DesignEntry, usual_center_gap }
import ../../src/late_requests { Counted }
import ../../src/order_book { ShownOrder }
import ./layout { LengthField }

// Draw this for every way, since it has work to do while it shows nothing.
pub view CenterGapField(
  edit draft: Draft<Counted<DesignEntry?>>,
  order: ShownOrder,
  was_pair_at_save: Bool,  // when Save was last pressed, which only the form knows
) {
  live is_pair = @draft.content.way.value()?.is_pair() == true
  var changes_when_opened = order.counted_design.changes

  // An unseen gap stops a save if it doesn't fit, or if it clashes with someone else's. So it gives
  // way to the saved one. This isn't left to the way's handler, since the way can also change by
  // their save, or by typing that's put back after a reload.
  task reset_unseen_gap {
    restart on (@is_pair, @draft.changes.value())

    if @is_pair { return }
    fits = @draft.content.center_gap.value() is not none
    may_clash = @draft.changes.value() != @changes_when_opened
    if not fits or may_clash {
      @draft.content.center_gap.set(order.design?.center_gap else usual_center_gap)
    }
  }

  // Saving a pair may have asked whose gap to keep. If the field were removed, that question would
  // go with it and still stop the next press. So the field is then only hidden.
  if @is_pair or was_pair_at_save {
    <div hidden={not @is_pair}>
      <LengthField
        label={translate("Center gap")}
        hint={translate("Between the leaves. An odd millimeter widens it.")}
        value={edit @draft.content.center_gap}
        required
      />
    </div>
  }
}
