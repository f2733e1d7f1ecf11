// A design as its form holds it. The form merges two people's changes field by field, so any way
// has to go with any center gap. One leaf therefore has one too, which isn't shown or saved.
import ./gate { BarWidth, CenterGap, Design, GapLimit, SideGap, Span }
import ./hanging { Level, Way }

pub const usual_center_gap = 10

pub data DesignEntry {
  height: Span,
  clearance: Level,
  bar_width: BarWidth,
  largest_gap: GapLimit,
  side_gap: SideGap,
  way: Way,
  center_gap: CenterGap?,  // This is none while its field is blank.
}
  where center_gap is not none or not way.is_pair(),
    "A pair needs a center gap, and one leaf has none."

pub fn DesignEntry.of(design: Design) -> DesignEntry {
  claim result.design() == design and result.center_gap is not none

  Design { height, clearance, bar_width, largest_gap, side_gap, way, center_gap } = design
  gap: CenterGap = center_gap else usual_center_gap
  DesignEntry { height, clearance, bar_width, largest_gap, side_gap, way, center_gap: gap }
}

pub fn DesignEntry.design(self) -> Design {
  claim (result.height, result.clearance, result.bar_width) == (@height, @clearance, @bar_width)
  claim (result.largest_gap, result.side_gap, result.way) == (@largest_gap, @side_gap, @way)
  claim result.center_gap == if @way is :pair_inward | :pair_outward { @center_gap } else { none }

  DesignEntry { height, clearance, bar_width, largest_gap, side_gap, way, .. } = self
  center_gap = if way.is_pair() { @center_gap } else { none }
  Design { height, clearance, bar_width, largest_gap, side_gap, way, center_gap }
}
