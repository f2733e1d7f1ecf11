// Plans how to saw a gate's pieces from the lengths that the shop buys.
import ../share/sawing { kerf, stock_length }

// `count` lengths are each sawn into these pieces.
pub data Pattern { count: Int, pieces: List<Int>, offcut: Int }

// How many pieces of this length someone gets by following the plan.
pub spec fn times_sawn(patterns: [Pattern], length: Int) -> Int {
  patterns.sum(pattern => pattern.count * pattern.pieces.count_of(length))
}

// One length holds the pieces and a blade's width between each two, and the offcut is what's left
// after the last cut. The sizes are written out, so that a slip in sawing.stet is noticed.
pub spec fn Pattern.can_be_sawn(self) -> Bool {
  used = @pieces.sum() + 3 * (@pieces.size - 1)
  @count >= 1 and @pieces.size >= 1 and used <= 6_000 and @offcut == max(0, 6_000 - used - 3)
}

// Takes the longest pieces first, each from the first length that has room. That's easy to follow
// at the saw, though another plan may sometimes use fewer lengths.
pub fn plan(pieces: [Int]) -> List<Pattern> {
  require every piece in pieces { 1 <= piece <= stock_length }
  claim every length: Int { times_sawn(result, length) == pieces.count_of(length) }
  claim every pattern in result { pattern.can_be_sawn() }

  as_patterns(first_fit(pieces.sorted().reversed()))
}

// Returns the pieces that come from each length.
fn first_fit(pieces: [Int]) -> List<List<Int>> {
  proved require every piece in pieces { 1 <= piece <= stock_length }
  claim every length: Int {
    result.sum(sawn => sawn.count_of(length)) == pieces.count_of(length)
  }

  claim every sawn in result { fits(sawn) }

  var lengths = List<List<Int>>()
  for done, piece in pieces {
    invariant every length: Int {
      lengths.sum(sawn => sawn.count_of(length)) == pieces[..done].count_of(length)
    }

    // A piece only joins a length whose offcut holds it, so none is ever too full.
    invariant every sawn in lengths { fits(sawn) }

    if lengths.find_where(sawn => offcut(sawn) >= piece) is some(index) {
      lengths[index].push(piece)
    } else {
      lengths.push([piece])
    }
  }

  lengths
}

// Counts the lengths that are sawn alike.
fn as_patterns(lengths: [List<Int>]) -> List<Pattern> {
  proved require every sawn in lengths { fits(sawn) }
  claim every length: Int {
    times_sawn(result, length) == lengths.sum(sawn => sawn.count_of(length))
  }

  claim every pattern in result { pattern.can_be_sawn() }

  var counts = Map<List<Int>, Int>()
  for done, sawn in lengths {
    invariant every length: Int {
      counts.entry_list().sum(entry => entry.value * entry.key.count_of(length))
        == lengths[..done].sum(earlier => earlier.count_of(length))
    }

    invariant every earlier, count in counts { fits(earlier) and 1 <= count <= done }

    counts.get_or_insert(sawn, 0) += 1
  }

  counts.map((sawn, count) => Pattern { count, pieces: sawn, offcut: offcut(sawn) })
}

spec fn fits(sawn: [Int]) -> Bool {
  sawn.size >= 1
    and (every piece in sawn { piece >= 1 })
    and sawn.sum() + kerf * (sawn.size - 1) <= stock_length
}

// The last cut may run off the end of the length, which leaves nothing.
fn offcut(sawn: [Int]) -> Int {
  proved require fits(sawn)

  max(0, stock_length - sawn.sum() - kerf * sawn.size)
}
