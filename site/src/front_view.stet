// The gate as it's seen from the street, to scale. One unit of the drawing is a millimeter. Its
// origin is the foot of the left post, and heights above that are negative.
import messages { translate }
import ../../share/gate { Design, Gate, Opening }
import ../../share/hanging { Post }
import ./words { mm }

pub view FrontView(opening: Opening, design: Design?) {
  // Until there's a design, the walls are drawn at a usual height.
  live top = if design is some(chosen) { chosen.clearance + chosen.height } else { 1_800 }

  // The scenery and the lettering are sized in steps, so that they suit a gate of any size.
  live step = max(opening.width.ceil_div(50), @top.ceil_div(29))
  live left = opening.width / 2 - 35 * @step

  <svg
    class="drawing front-view"
    viewBox="{@left} {-38 * @step} {70 * @step} {42 * @step}"
    font-size={@step * 7 / 4}
    role="img"
    aria-label={translate("The gate, seen from the street")}
  >
    <Walls width={opening.width} top={@top} step={@step}/>
    <rect class="ground" x={@left} y="0" width={70 * @step} height={4 * @step}/>
    <g class="width" transform="translate(0 {-@top - 5 * @step})">
      <Dimension length={opening.width} step={@step}/>
    </g>
    if design is some(chosen) {
      for post in chosen.way.posts() {
        <Leaf gate={Gate { opening, design: chosen }} post={post} step={@step}/>
      }
      <g
        class="height"
        transform="translate({opening.width + 7 * @step} {-chosen.clearance}) rotate(-90)"
      >
        <Dimension length={chosen.height} step={@step}/>
      </g>
    }
  </svg>
}

view Walls(width: Int, top: Int, step: Int) {
  for side, x in [-35 * step, width] key side {
    <rect class="wall" x={x} y={-top} width={35 * step} height={top}/>
    <rect class="skirting" x={x} y={-top / 5} width={35 * step} height={top / 5}/>
  }
  for side, x in [-3 * step, width] key side {
    <rect class="post" x={x} y={-top - 2 * step} width={3 * step} height={top + 2 * step}/>
    <rect class="cap" x={x - step / 2} y={-top - 3 * step} width={4 * step} height={step}/>
  }
}

view Leaf(gate: Gate, post: Post, step: Int) {
  Design { height, clearance, bar_width, side_gap, .. } = gate.design
  hinge_x = if post is :left { -side_gap - step / 2 } else { gate.leaf_width() - 1 }

  <g class="leaf" transform="translate({gate.leaf_start(post)} {-clearance - height})">
    if gate.bar_starts(post) is some(starts) {
      for index, x in starts key index {
        <rect class="bar" x={x} y="0" width={bar_width} height={height}/>
      }
      for index, y in [0, height - bar_width] key index {
        <rect class="rail" x="0" y={y} width={gate.leaf_width()} height={bar_width}/>
      }
      for index, y in [height / 6, height * 5 / 6] key index {
        <rect
          class="hinge"
          x={hinge_x}
          y={y - step}
          width={side_gap + step / 2 + 1}
          height={2 * step}
        />
      }
    } else {
      <rect class="outline" width={gate.leaf_width()} height={height}/>
    }
  </g>
}

// A line that runs `length` to the right of the origin, with a tick at each end.
view Dimension(length: Int, step: Int) {
  <path class="dimension" d="M0 {-step / 2} v{step} M0 0 H{length} M{length} {-step / 2} v{step}"/>
  <text x={length / 2} y={-step * 3 / 4} text-anchor="middle">{mm(length)}</text>
}
