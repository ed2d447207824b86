// Draws a row of the chart, for the screen or for paper.
import ../annals { Annals }
import ./threads { Row, spacing, x_of }

// The threads, and then the knots that it's given. It's cut off `below` units under the knots.
pub view Drawing(row: Row, below: Int, children: view(), chosen: Size? = none) {
  above = row.room_above()

  <svg
    viewBox="{row.first * spacing} {-above} {row.length * spacing} {above + below}"
    role="group"
    aria-label="A chart of which rulings followed, distinguished and overturned which"
  >
    for i, thread in row.threads key i {
      is_picked = chosen is some(knot) and thread.touches(knot)
      <path
        class="thread strand-{thread.strand.name}"
        class.picked={is_picked}
        class.faded={chosen is not none and not is_picked}
        d={thread.path()}
      />
    }
    children()
  </svg>
}

pub view Knot(position: Size, annals: Annals) {
  if annals.rulings.get(position) is some(ruling) {
    <g
      class="knot for-{ruling.precedent.verdict.name}"
      class.cut={not ruling.is_in_force}
      transform="translate({x_of(position)} 0)"
    >
      <circle r="17"/>
      <text class="numeral" y="6">"{position + 1}"</text>
      <text class="name" y="35">{annals.title(position).replace("The ", "")}</text>
    </g>
  } else {
    <circle class="to-come" cx={x_of(position)} r="16"/>
  }
}
