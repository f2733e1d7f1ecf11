expect plan([6_000]) == [Pattern { count: 1, pieces: [6_000], offcut: 0 }]

// The blade's width decides whether these come from one length or two.
expect plan([3_000, 2_997]) == [Pattern { count: 1, pieces: [3_000, 2_997], offcut: 0 }]
expect plan([3_000, 3_000]) == [Pattern { count: 2, pieces: [3_000], offcut: 2_997 }]

type TestPiece = Int where 1 <= it <= 6_000

test "every piece is sawn once, and no length is asked for more than it has" (
  pieces: List<TestPiece>,
) {
  wanted = pieces.map(piece => Int(piece))
  var sawn = List<Int>()
  for pattern in plan(wanted) {
    expect pattern.pieces.sum() + 3 * (pattern.pieces.size - 1) <= 6_000
    for _ in 0..pattern.count { sawn.extend(pattern.pieces) }
  }

  expect sawn.sorted() == wanted.sorted()
}
