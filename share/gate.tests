// Only left inward was measured.
pub fn one_rise(rise: Level) -> Rises { Rises { left_inward: rise } }

// Many tests use this gate. Its leaf is 2,980 mm wide. 22 bars would leave gaps of over 115, and 23
// take 575 and leave 2,405, which is 7 gaps of 110 and 15 of 109.
pub const sloping = Opening { width: 3_000, rises: one_rise(60) }
pub const plain_bars = Design { height: 1_800, clearance: 85, bar_width: 25, largest_gap: 110 }

// A pair gets the usual center gap.
pub fn hung(design: Design, way: Way) -> Design {
  Design { ..design, way, center_gap: if way.is_pair() { some(10) } else { none } }
}

fn with_design(design: Design) -> Gate { Gate { opening: sloping, design } }

expect with_design(plain_bars).spacing()
  == Spacing { bar_count: 23, bar_width: 25, gap: 109, wide_gaps: 7 }

test "a gate that only touches the ground hits it" {
  expect with_design(Design { ..plain_bars, clearance: 61 }).flaw() is none
  expect with_design(Design { ..plain_bars, clearance: each(0, 59, 60) }).flaw()
    == some(:hits_ground)

  level = Opening { ..sloping, rises: one_rise(0) }
  expect Gate { opening: level, design: Design { ..plain_bars, clearance: 0 } }.flaw()
    == some(:hits_ground)
}

test "a rise that wasn't measured isn't taken for 0, and comes before any other flaw" {
  opening = Opening { ..sloping, rises: Rises { left_outward: 0, right_inward: 0 } }
  design = Design { ..plain_bars, largest_gap: each(110, 5) }
  expect Gate { opening, design }.flaw() == some(:rise_missing)
}

test "the ground check uses only the rise for the gate's own way" {
  rises = Rises {
    left_inward: 10,
    left_outward: 20,
    right_inward: 30,
    right_outward: 40,
    pair_inward: 50,
    pair_outward: 60,
  }

  (way, rise): (Way, Int) = each(
    (:left_inward, 10),
    (:left_outward, 20),
    (:right_inward, 30),
    (:right_outward, 40),
    (:pair_inward, 50),
    (:pair_outward, 60),
  )
  opening = Opening { ..sloping, rises }
  design = Design { ..hung(plain_bars, way), clearance: rise }
  expect Gate { opening, design }.flaw() == some(:hits_ground)
  expect Gate { opening, design: Design { ..design, clearance: rise + 1 } }.flaw() is none
}

test "the largest gap limits the gaps beside the posts too" {
  close_bars = Design { ..plain_bars, largest_gap: 40 }
  expect with_design(Design { ..close_bars, side_gap: 40 }).flaw() is none
  expect with_design(Design { ..close_bars, side_gap: 41 }).flaw() == some(:side_gap_too_wide)
}

test "wide bars may not fit a narrow opening" {
  design = Design { ..plain_bars, bar_width: 100, largest_gap: 50 }
  expect Gate { opening: Opening { width: 310, rises: one_rise(0) }, design }.flaw()
    == some(:bars_dont_fit)
}
