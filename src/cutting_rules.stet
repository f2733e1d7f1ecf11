// What makes a cutting list right, as the person who saws and welds by it would judge. Only
// `has_the_drawn_bars` shares any code with what works the list out.
import ../share/gate { Design, Opening }
import ./cutting { CuttingList, Part }
import ./stock

pub spec fn is_list_for(list: CuttingList, opening: Opening?, design: Design?) -> Bool {
  opening == list.gate.opening
    and design == list.gate.design
    and has_the_pieces(list)
    and has_even_marks(list)
    and has_the_drawn_bars(list)
    and saws_the_pieces(list)
}

// The opening, less the side gaps and the outer bars.
spec fn rail_length(list: CuttingList) -> Int {
  list.gate.opening.width - 2 * list.gate.design.side_gap - 2 * list.gate.design.bar_width
}

// There are two outer bars, two rails, an inner bar for each mark, and nothing else.
spec fn has_the_pieces(list: CuttingList) -> Bool {
  design = list.gate.design
  has_line(list, 0, :outer_bar, 2, design.height)
    and has_line(list, 1, :rail, 2, rail_length(list))
    and if list.marks.is_empty() {
      list.cuts.size == 2
    } else {
      list.cuts.size == 3
        and has_line(list, 2, :inner_bar, list.marks.size, design.height - 2 * design.bar_width)
    }
}

spec fn has_line(list: CuttingList, line: Int, part: Part, quantity: Int, length: Int) -> Bool {
  0 <= line < list.cuts.size
    and list.cuts[line].part == part
    and list.cuts[line].quantity == quantity
    and list.cuts[line].length == length
}

// With a bar welded at each mark, no two bars touch and no gap is over the limit. The gaps differ
// by at most 1 mm, and the wider ones are nearest the hinges.
spec fn has_even_marks(list: CuttingList) -> Bool {
  list.gate.design.side_gap <= list.gate.design.largest_gap and every place in 0..=list.marks.size {
    1 <= gap(list, place) <= list.gate.design.largest_gap
      and every nearer in 0..place { 0 <= gap(list, nearer) - gap(list, place) <= 1 }
  }
}

// The gap that ends at the mark in this place, or after the last mark, at the rail's end.
spec fn gap(list: CuttingList, place: Int) -> Int {
  require 0 <= place <= list.marks.size

  start = if place == 0 { 0 } else { list.marks[place - 1] + list.gate.design.bar_width }
  end = if place == list.marks.size { rail_length(list) } else { list.marks[place] }
  end - start
}

// The bars are those of the drawing that was signed, and so the fewest that will do. The drawing
// measures from the gate's edge, and a rail begins one bar further in.
spec fn has_the_drawn_bars(list: CuttingList) -> Bool {
  list.gate.spacing() is some(drawn)
    and list.marks.size + 2 == drawn.bar_count
    and every place, mark in list.marks {
      mark + list.gate.design.bar_width == drawn.mark(place + 1)
    }
}

// The sawing plan can be followed, and gives each listed piece exactly once and no other.
spec fn saws_the_pieces(list: CuttingList) -> Bool {
  (every pattern in list.patterns { pattern.can_be_sawn() }) and every length: Int {
    stock.times_sawn(list.patterns, length)
      == list.cuts.sum(cut => if cut.length == length { cut.quantity } else { 0 })
  }
}
