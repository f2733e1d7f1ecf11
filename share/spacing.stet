// Spaces bars evenly across a leaf, in whole millimeters.

// There's a bar at each edge, so there's one gap fewer than there are bars. The first `wide_gaps`
// of them, counting from the hinges, are 1 mm wider than `gap`.
pub data Spacing { bar_count: Int, bar_width: Int, gap: Int, wide_gaps: Int }
  where 2 <= bar_count <= 6_000
    and 1 <= bar_width <= 6_000
    and 1 <= gap <= 6_000
    and 0 <= wide_gaps < bar_count - 1

pub fn Spacing.narrow_gaps(self) -> Int { @bar_count - 1 - @wide_gaps }

pub spec fn Spacing.total_gap(self) -> Int { @wide_gaps * (@gap + 1) + @narrow_gaps() * @gap }

// Uses the fewest bars that keep every gap within `largest_gap`.
pub fn fit(width: Int, bar_width: Int, largest_gap: Int) -> Spacing? {
  require 1 <= width <= 6_000 and 1 <= bar_width <= 6_000 and 1 <= largest_gap <= 6_000
  claim if result is some(spaced) {
    spaced.bar_width == bar_width
      and spaced.bar_count * bar_width + spaced.total_gap() == width
      and spaced.gap + min(spaced.wide_gaps, 1) <= largest_gap
  }

  // It doesn't give up on a gate that could be built, or use a bar more than it has to.
  claim every count: Int {
    if can_space(count, width, bar_width, largest_gap) {
      result is some(spaced) and spaced.bar_count <= count
    }
  }

  bar_count = max(2, (width + largest_gap).ceil_div(bar_width + largest_gap))
  (room, gap_count) = (width - bar_count * bar_width, bar_count - 1)
  if room < gap_count { return none }
  Spacing { bar_count, bar_width, gap: room / gap_count, wide_gaps: room % gap_count }
}

// Whether `count` bars leave room for gaps that are each from 1 mm to `largest_gap`.
pub spec fn can_space(count: Int, width: Int, bar_width: Int, largest_gap: Int) -> Bool {
  count >= 2 and count - 1 <= width - count * bar_width <= (count - 1) * largest_gap
}

// How far a bar's near edge is from the leaf's edge on the hinge side. The first bar's index is 0.
pub fn Spacing.mark(self, index: Int) -> Int {
  require 0 <= index < @bar_count

  index * (@bar_width + @gap) + min(index, @wide_gaps)
}

pub fn Spacing.marks(self) -> List<Int> {
  claim result.size == @bar_count and every index, mark in result { mark == @mark(index) }

  List.filled_by(@bar_count, index => @mark(index))
}

// Bars that are welded at their marks reach from one edge of the leaf to the other. Neighbors never
// touch or leave too wide a gap, and their gaps differ by at most 1 mm.
pub proof fn marks_are_even(width: Int, bar_width: Int, largest_gap: Int) {
  require 1 <= width <= 6_000 and 1 <= bar_width <= 6_000 and 1 <= largest_gap <= 6_000
  claim if fit(width, bar_width, largest_gap) is some(spaced) {
    spaced.mark(0) == 0
      and spaced.mark(spaced.bar_count - 1) + bar_width == width
      and every index in 1..spaced.bar_count {
        gap = spaced.mark(index) - spaced.mark(index - 1) - bar_width
        1 <= gap <= largest_gap and spaced.gap <= gap <= spaced.gap + 1
      }
  }
}
