// The foot of the open gate, seen from the side, over ground that rises from the hinge post.
// Heights are stretched, since a few millimeters decide whether it clears.
import messages { translate }
import ./words { mm }

const hinge_x = 150
const tip_x = 550
const ground_y = 160
const tallest = 100

pub view SwingView(rise: Int, clearance: Int) {
  highest = max(max(rise, clearance), 60)
  (rise_y, foot_y) = (ground_y - rise * tallest / highest, ground_y - clearance * tallest / highest)

  <svg
    class="drawing swing-view"
    viewBox="0 0 700 190"
    font-size="18"
    role="img"
    aria-label={translate("The open gate, seen from the side")}
  >
    <path class="ground" d="M0 {ground_y} H{hinge_x} L{tip_x} {rise_y} H700 V190 H0 Z"/>
    <rect class="post" x={hinge_x - 34} y="0" width="32" height={ground_y}/>
    <g class="leaf" class.scraping={clearance <= rise}>
      for x in hinge_x..tip_x by 28 { <rect x={x} y="0" width="8" height={foot_y}/> }
      <rect class="rail" x={hinge_x} y={foot_y - 10} width={tip_x - hinge_x} height="10"/>
    </g>
    <path class="dimension level" d="M{hinge_x} {ground_y} H{tip_x + 20}"/>
    <Height x={hinge_x - 46} y={foot_y}/>
    <text x={hinge_x - 58} y={ground_y - 12} text-anchor="end">{mm(clearance)}</text>
    <Height x={tip_x + 20} y={rise_y}/>
    <text x={tip_x + 32} y={ground_y - 12}>"+{mm(rise)}"</text>
  </svg>
}

view Height(x: Int, y: Int) {
  <path class="dimension" d="M{x - 5} {y} h10 M{x} {y} V{ground_y} M{x - 5} {ground_y} h10"/>
}
