// 9 bars take 180 mm and leave 800, which is exactly 8 gaps of 100. One more millimeter needs a
// tenth bar, which leaves 781 for 9 gaps.
expect fit(980, 20, 100) == Spacing { bar_count: 9, bar_width: 20, gap: 100, wide_gaps: 0 }
expect fit(981, 20, 100) == Spacing { bar_count: 10, bar_width: 20, gap: 86, wide_gaps: 7 }

expect fit(322, 20, 100)?.marks() == some([0, 101, 202, 302])

// A narrow gate still has its two outer bars, as long as they don't touch.
expect fit(201, 100, 500)?.marks() == some([0, 101])
expect fit(200, 100, 500) is none

// Two bars leave a gap of 90, and there's no room for a third.
expect fit(290, 100, 50) is none

type TestWidth = Int where 100 <= it <= 6_000
type TestSize = Int where 1 <= it <= 150

test "it agrees with trying each number of bars, and dealing out the millimeters" (
  width: TestWidth,
  bar_width: TestSize,
  largest_gap: TestSize,
) {
  expect fit(width, bar_width, largest_gap)?.marks()
    == marks_by_trial(width, bar_width, largest_gap)
}

fn marks_by_trial(width: Int, bar_width: Int, largest_gap: Int) -> List<Int>? {
  for count in 2..=width / bar_width {
    room = width - count * bar_width
    if room > (count - 1) * largest_gap { continue }
    var gaps = List.filled(count - 1, 0)
    for millimeter in 0..room { gaps[millimeter % (count - 1)] += 1 }
    if gaps.has(0) { continue }

    var marks: List<Int> = [0]
    for index, gap in gaps { marks.push(marks[index] + bar_width + gap) }
    return marks
  }

  none
}
