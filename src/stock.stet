// Plans how to saw a gate's pieces from the lengths that the shop buys.
import ../share/sawing { kerf, stock_length }

// `count` lengths are each sawn into these pieces.
pub data Pattern { count: Int, pieces: List<Int>, offcut: Int }

// Takes the longest pieces first, each from the first length that has room. That's easy to follow
// at the saw, though another plan may sometimes use fewer lengths.
pub fn plan(pieces: [Int]) -> List<Pattern> {
  var lengths = List<List<Int>>()
  for piece in pieces.sorted().reversed() {
    if lengths.find_where(sawn => offcut(sawn) >= piece) is some(index) {
      lengths[index].push(piece)
    } else {
      lengths.push([piece])
    }
  }

  var counts = Map<List<Int>, Int>()
  for sawn in lengths { counts.get_or_insert(sawn, 0) += 1 }
  counts.map((sawn, count) => Pattern { count, pieces: sawn, offcut: offcut(sawn) })
}

// The last cut may run off the end of the length, which leaves nothing.
fn offcut(sawn: [Int]) -> Int { max(0, stock_length - sawn.sum() - kerf * sawn.size) }
