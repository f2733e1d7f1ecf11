// What's measured and what's chosen for a gate, and whether the two go together. Every length is a
// whole number of millimeters. The page uses this too, to draw a gate while its numbers are typed.
import bytes { Bytes }
import ./hanging { Level, Post, Rises, Way }
import ./spacing { Spacing }

// Bars are sold in lengths of six meters, so no piece can be longer than that.
pub type Span = Int where 300 <= it <= 6_000, "Enter whole millimeters, from 300 to 6,000."

pub type BarWidth = Int where 6 <= it <= 120, "Enter whole millimeters, from 6 to 120."
pub type GapLimit = Int where 5 <= it <= 500, "Enter whole millimeters, from 5 to 500."
pub type SideGap = Int where 0 <= it <= 100, "Enter whole millimeters, from 0 to 100."
pub type CenterGap = Int where 1 <= it <= 100, "Enter whole millimeters, from 1 to 100."

pub data Opening { width: Span, rises: Rises }

// Earlier releases saved one rise, when every gate hung on the left post and opened inward.
data OpeningV1 { width: Span, rise: Level }

pub OpeningV1 is Bytes

pub Opening is Bytes {
  version = 2

  fn upgrade(take saved: OpeningV1) -> Opening {
    claim result.width == saved.width and every way: Way {
      if way is :left_inward {
        result.rises.under(way) == saved.rise
      } else {
        result.rises.under(way) is none
      }
    }

    Opening { width: saved.width, rises: Rises { left_inward: saved.rise } }
  }
}

pub data Design {
  height: Span,      // from the gate's bottom edge to its top
  clearance: Level,  // from the ground at the hinge post, or a pair's left one, to the bottom edge
  bar_width: BarWidth,
  largest_gap: GapLimit,
  side_gap: SideGap = 10,  // beside each post, for the hinges and the latch
  way: Way = :left_inward,
  center_gap: CenterGap? = none,  // between a pair's leaves
}
  where (center_gap is not none) == way.is_pair(),
    "A pair needs a center gap, and one leaf has none."

pub data Gate { opening: Opening, design: Design }

pub fn Gate.of(measured: Opening?, chosen: Design?) -> Gate? {
  Gate { opening: try measured, design: try chosen }
}

// Why a gate can't be built as it's designed.
pub type Flaw = rise_missing | hits_ground | side_gap_too_wide | center_gap_too_wide | bars_dont_fit

// The rise for the gate's own way of hanging, or none if that wasn't measured.
pub fn Gate.rise(self) -> Level? { @opening.rises.under(@design.way) }

pub fn Gate.leaf_count(self) -> Int {
  if @design.way.is_pair() { 2 } else { 1 }
}

// A pair's leaves each get half of what's left after the gaps, which may be nothing.
pub fn Gate.leaf_width(self) -> Int {
  claim if @real_center_gap() is some(gap) {
    2 * result + gap + 2 * @design.side_gap == @opening.width
  } else {
    result + 2 * @design.side_gap == @opening.width
  }

  room = @opening.width - 2 * @design.side_gap
  if @design.center_gap is some(chosen) { (room - chosen) / 2 } else { room }
}

// The gap that's left between a pair's leaves. An odd millimeter makes it wider than was chosen.
pub fn Gate.real_center_gap(self) -> Int? {
  claim (result is not none) == @design.way.is_pair()
  claim if result is some(real) {
    @design.center_gap is some(chosen) and chosen <= real <= chosen + 1
  }

  chosen = try @design.center_gap
  chosen + (@opening.width - 2 * @design.side_gap - chosen) % 2
}

// Spaces one leaf's bars. Returns none if no number of them leaves gaps of at least 1 mm that are
// within the limit.
pub fn Gate.spacing(self) -> Spacing? {
  claim if result is some(spaced) {
    spaced.bar_width == @design.bar_width
      and spaced.gap + min(spaced.wide_gaps, 1) <= @design.largest_gap
  }

  claim every count: Int {
    if spacing.can_space(count, @leaf_width(), @design.bar_width, @design.largest_gap) {
      result is some(spaced) and spaced.bar_count <= count
    }
  }

  if @leaf_width() < 1 { return none }
  spacing.fit(@leaf_width(), @design.bar_width, @design.largest_gap)
}

// How far the left edge of the leaf that hangs on `post` is from the left post.
pub fn Gate.leaf_start(self, post: Post) -> Int {
  match post {
    :left => @design.side_gap
    :right => @opening.width - @design.side_gap - @leaf_width()
  }
}

// How far each of that leaf's bars begins from its left edge, starting with the one at the hinges.
pub fn Gate.bar_starts(self, post: Post) -> List<Int>? {
  marks = (try @spacing()).marks()
  match post {
    :left => marks
    :right => marks.map(mark => @leaf_width() - mark - @design.bar_width)
  }
}

pub fn Gate.flaw(self) -> Flaw? {
  claim (result == some(:rise_missing)) == (@rise() is none)
  claim (result == some(:hits_ground)) == (@rise() is some(rise) and rise >= @design.clearance)
  claim (result is none)
    == (@rise() is some(rise)
      and rise < @design.clearance
      and @design.side_gap <= @design.largest_gap
      and (@real_center_gap() else 0) <= @design.largest_gap
      and @spacing() is not none)

  ground = @rise() else return :rise_missing
  if @design.clearance <= ground { return :hits_ground }
  if @design.side_gap > @design.largest_gap { return :side_gap_too_wide }
  if @real_center_gap() is some(gap) and gap > @design.largest_gap { return :center_gap_too_wide }
  if @spacing() is none { return :bars_dont_fit }
  none
}

// From post to post, the bars and the gaps add up to the measured opening.
pub proof fn fills_the_opening(gate: Gate) {
  claim if gate.spacing() is some(spaced) {
    leaf = spaced.bar_count * gate.design.bar_width + spaced.total_gap()
    leaves = if gate.real_center_gap() is some(gap) { leaf + gap + leaf } else { leaf }
    leaves + 2 * gate.design.side_gap == gate.opening.width
  }
}

// As they're drawn, a pair's leaves reach from the side gaps to the center gap, and each bar is as
// far from its own post as its twin is from the other.
pub proof fn leaves_mirror_each_other(gate: Gate) {
  require gate.design.way is :pair_inward | :pair_outward

  spec (width, leaf) = (gate.opening.width, gate.leaf_width())
  spec (left_start, right_start) = (gate.leaf_start(:left), gate.leaf_start(:right))
  claim gate.design.way.posts() == [:left, :right]
  claim left_start == gate.design.side_gap and right_start + leaf + gate.design.side_gap == width
  claim gate.real_center_gap() == some(right_start - (left_start + leaf))
  claim if gate.spacing() is some(spaced) {
    gate.bar_starts(:left) is some(left)
      and gate.bar_starts(:right) is some(right)
      and left.size == spaced.bar_count
      and right.size == spaced.bar_count
      and every index in 0..spaced.bar_count {
        left[index] == spaced.mark(index)
          and left_start + left[index] == width - (right_start + right[index] + spaced.bar_width)
      }
  }
}
