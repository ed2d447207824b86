// The rulings as a row of bowls, with a thread from each to the earlier ones that it dealt with.
import ../disputes { disputes }
import ../rulings { Ruling }

const spacing = 90

// Threads that follow go over the row, and the others go under its labels.
table Strand    | label: Str      | start: Int | direction: Int {
  followed      | "Followed"      | -18        | -1
  distinguished | "Distinguished" | 42         | 1
  overturned    | "Overturned"    | 42         | 1
}

data Thread { strand: Strand, from: Size, to: Size }

fn threads(rulings: [Ruling]) -> List<Thread> {
  var found = List<Thread>()
  for from, ruling in rulings {
    for to in ruling.followed { found.push(Thread { strand: :followed, from, to }) }
    for to in ruling.distinguished { found.push(Thread { strand: :distinguished, from, to }) }
    for it in ruling.overturned {
      found.push(Thread { strand: :overturned, from, to: it.position })
    }
  }

  found
}

fn x_of(position: Size) -> Int { position * spacing + spacing / 2 }

fn Thread.sag(self) -> Int { min(12 + (@from - @to) * 9, 120) }

fn Thread.path(self) -> Text {
  // A curve gets half way to its control point.
  control = @strand.start + 2 * @sag() * @strand.direction
  "M{x_of(@from)} {@strand.start}Q{(x_of(@from) + x_of(@to)) / 2} {control} {x_of(@to)} {@strand.start}"
}

fn room_for(all: [Thread], direction: Int) -> Int {
  all.filter(thread => thread.strand.direction == direction).map(thread => thread.sag()).max()
    else 0
}

pub view Knitting(rulings: List<Ruling>) {
  all = threads(rulings)
  to_come = disputes.size - rulings.count(ruling => ruling.is_in_force)
  width = (rulings.size + to_come) * spacing
  above = 26 + room_for(all, -1)
  below = 48 + room_for(all, 1)

  <figure class="knitting sheet">
    <figcaption>
      <h3>"What hangs on what"</h3>
      for strand in Strand.all {
        <span class="key strand-{strand.name}">{strand.label}</span>
      }
    </figcaption>
    <div class="scroller">
      <svg
        viewBox="0 {-above} {width} {above + below}"
        style.min-width="{width * 3 / 4}px"
        role="img"
        aria-label="A chart of which rulings followed, distinguished and overturned which"
      >
        for i, thread in all key i {
          <path class="thread strand-{thread.strand.name}" d={thread.path()}/>
        }
        for position, ruling in rulings key position { <Knot position={position} ruling={ruling}/> }
        for position in rulings.size..rulings.size + to_come {
          <circle class="to-come" cx={x_of(position)} r="16"/>
        }
      </svg>
    </div>
  </figure>
}

view Knot(position: Size, ruling: Ruling) {
  <g
    class="knot for-{ruling.precedent.verdict.name}"
    class.cut={not ruling.is_in_force}
    transform="translate({x_of(position)} 0)"
  >
    <circle r="17"/>
    <text class="numeral" y="6">"{position + 1}"</text>
    <text class="name" y="35">{disputes[ruling.dispute].title.replace("The ", "")}</text>
  </g>
}
