// What makes a cutting list right, as the person who saws and welds by it would judge. Only
// `has_the_drawn_bars` shares any code with what works the list out.
import ../share/gate { Design, Opening }
import ./cutting { CuttingList, Part }
import ./stock

pub spec fn is_list_for(list: CuttingList, opening: Opening?, design: Design?) -> Bool {
  opening == list.gate.opening
    and design == list.gate.design
    and has_the_pieces(list)
    and has_even_marks(list)
    and leaves_meet(list)
    and has_the_drawn_bars(list)
    and saws_the_pieces(list)
}

spec fn is_pair(list: CuttingList) -> Bool { list.gate.design.way is :pair_inward | :pair_outward }

spec fn between_side_gaps(list: CuttingList) -> Int {
  list.gate.opening.width - 2 * list.gate.design.side_gap
}

// A leaf's share of the opening, less its outer bars.
spec fn rail_length(list: CuttingList) -> Int {
  room = between_side_gaps(list) - (list.gate.design.center_gap else 0)
  (if is_pair(list) { room / 2 } else { room }) - 2 * list.gate.design.bar_width
}

// Once a pair's frames are hung, they leave the chosen gap or 1 mm more, and no more than the
// limit.
spec fn leaves_meet(list: CuttingList) -> Bool {
  design = list.gate.design
  chosen = design.center_gap else return not is_pair(list)
  left_over = between_side_gaps(list) - 2 * (rail_length(list) + 2 * design.bar_width)
  is_pair(list) and chosen <= left_over <= chosen + 1 and left_over <= design.largest_gap
}

// Each leaf has two outer bars, two rails, an inner bar for each mark, and nothing else.
spec fn has_the_pieces(list: CuttingList) -> Bool {
  design = list.gate.design
  (frame_pieces, inner_bars) = if is_pair(list) {
    (4, 2 * list.marks.size)
  } else {
    (2, list.marks.size)
  }

  has_line(list, 0, :outer_bar, frame_pieces, design.height)
    and has_line(list, 1, :rail, frame_pieces, rail_length(list))
    and if list.marks.is_empty() {
      list.cuts.size == 2
    } else {
      list.cuts.size == 3
        and has_line(list, 2, :inner_bar, inner_bars, design.height - 2 * design.bar_width)
    }
}

spec fn has_line(list: CuttingList, line: Int, part: Part, quantity: Int, length: Int) -> Bool {
  0 <= line < list.cuts.size
    and list.cuts[line].part == part
    and list.cuts[line].quantity == quantity
    and list.cuts[line].length == length
}

// With a bar welded at each mark, no two bars touch and no gap is over the limit. The gaps differ
// by at most 1 mm, and the wider ones are nearest the hinges.
spec fn has_even_marks(list: CuttingList) -> Bool {
  list.gate.design.side_gap <= list.gate.design.largest_gap and every place in 0..=list.marks.size {
    1 <= gap(list, place) <= list.gate.design.largest_gap
      and every nearer in 0..place { 0 <= gap(list, nearer) - gap(list, place) <= 1 }
  }
}

// The gap that ends at the mark in this place, or after the last mark, at the rail's end.
spec fn gap(list: CuttingList, place: Int) -> Int {
  require 0 <= place <= list.marks.size

  start = if place == 0 { 0 } else { list.marks[place - 1] + list.gate.design.bar_width }
  end = if place == list.marks.size { rail_length(list) } else { list.marks[place] }
  end - start
}

// The bars are those of the drawing that was signed, and so the fewest that will do. The drawing
// measures from a leaf's hinge edge, and a rail begins one bar further in.
spec fn has_the_drawn_bars(list: CuttingList) -> Bool {
  list.gate.spacing() is some(drawn)
    and list.marks.size + 2 == drawn.bar_count
    and every place, mark in list.marks {
      mark + list.gate.design.bar_width == drawn.mark(place + 1)
    }
}

// The sawing plan can be followed, and gives each listed piece exactly once and no other.
spec fn saws_the_pieces(list: CuttingList) -> Bool {
  (every pattern in list.patterns { pattern.can_be_sawn() }) and every length: Int {
    stock.times_sawn(list.patterns, length)
      == list.cuts.sum(cut => if cut.length == length { cut.quantity } else { 0 })
  }
}
