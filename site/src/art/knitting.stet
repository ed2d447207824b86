// The rulings as a row of bowls, with a thread from each to the earlier ones that it dealt with.
// On paper it's split into short rows, and a thread between two of them has a tag at each end.
import widgets/list_keys
import ../annals { Annals }
import ../rulings { Ruling }
import ../wording

const spacing = 90

// However wide the window, app.css keeps the chart to about this many pixels.
const widest_frame = 1100

// With this many, the names are over 7 points on A4, even inside margins of an inch.
const printed_row_length = 8

// Threads that follow go over the row, and the others go under its labels.
table Strand    | label: Str      | verb: Str       | start: Int | direction: Int {
  followed      | "Followed"      | "Follows"       | -18        | -1
  distinguished | "Distinguished" | "Distinguishes" | 42         | 1
  overturned    | "Overturned"    | "Overturns"     | 42         | 1
}

data Thread { strand: Strand, from: Size, to: Size }

fn threads(rulings: [Ruling]) -> List<Thread> {
  var found = List<Thread>()
  for from, ruling in rulings {
    for to in ruling.followed { found.push(Thread { strand: :followed, from, to }) }
    for to in ruling.distinguished { found.push(Thread { strand: :distinguished, from, to }) }
    for it in ruling.overturned {
      found.push(Thread { strand: :overturned, from, to: it.position })
    }
  }

  found
}

fn x_of(position: Size) -> Int { position * spacing + spacing / 2 }

fn Thread.sag(self) -> Int { min(12 + (@from - @to) * 9, 120) }

fn Thread.path(self) -> Text {
  // A curve gets half way to its control point.
  control = @strand.start + 2 * @sag() * @strand.direction
  "M{x_of(@from)} {@strand.start}Q{(x_of(@from) + x_of(@to)) / 2} {control} {x_of(@to)} {@strand.start}"
}

fn Thread.touches(self, position: Size) -> Bool { @from == position or @to == position }

fn room_for(all: [Thread], direction: Int) -> Int {
  all.filter(thread => thread.strand.direction == direction).map(thread => thread.sag()).max()
    else 0
}

// The threads of one kind that join a knot to other rows, and the rulings at their far ends.
data LooseEnd { strand: Strand, words: Text, others: List<Size> }

fn loose_ends(crossing: [Thread], position: Size) -> List<LooseEnd> {
  var found = List<LooseEnd>()
  for strand in Strand.all {
    earlier = crossing.filter(it => it.strand == strand and it.from == position).map(it => it.to)
    later = crossing.filter(it => it.strand == strand and it.to == position).map(it => it.from)
    found.push(LooseEnd { strand, words: strand.verb, others: earlier.sorted() })
    found.push(LooseEnd { strand, words: "{strand.label} by", others: later })
  }

  found.filter(end => not end.others.is_empty())
}

// A stretch of the chart, which has room for `length` knots. `loose` has a list for each of them,
// or is empty if this is the whole chart.
data Row { first: Size, length: Size, threads: List<Thread>, loose: List<List<LooseEnd>> = [] }

fn printed_row(all: [Thread], first: Size) -> Row {
  end = first + printed_row_length
  crossing = all.filter(it => (first <= it.from < end) != (first <= it.to < end))
  Row {
    first,
    length: printed_row_length,
    threads: all.filter(it => first <= it.to and it.from < end),
    loose: List.filled_by(printed_row_length, i => loose_ends(crossing, first + i)),
  }
}

// Each dispute with no result has an empty place after the rulings.
fn places(annals: Annals) -> Size {
  annals.rulings.size + annals.disputes.size - annals.rulings.count(ruling => ruling.is_in_force)
}

// This is the scale of a chart that has to scroll, since it's shrunk no further than that.
fn in_pixels(units: Int) -> Int { units * 3 / 4 }

pub view Knitting(annals: Annals, on.look_up: Size) {
  var last_chosen: Size? = none

  // Another tab may have left a shorter book.
  live chosen = if @last_chosen is some(at) and at < annals.rulings.size { some(at) } else { none }

  // That ruling's number may be used again, for one that wasn't chosen.
  task forget_choice {
    run while @chosen != @last_chosen

    @last_chosen = none
  }

  // The latest ruling opens near the middle. Scrolling it into view would move the page as well.
  task show_latest {
    middle = min(Window.size().0, widest_frame) / 2
    await next_draw()
    Window.scroll("chart", max(in_pixels(x_of(annals.rulings.size - 1)) - middle, 0), 0)
  }

  all = threads(annals.rulings)
  length = places(annals)

  <figure class="knitting sheet">
    <figcaption>
      <h3>"What hangs on what"</h3>
      for strand in Strand.all {
        <span class="key strand-{strand.name}">{strand.label}</span>
      }
    </figcaption>
    <div id="chart" class="scroller">
      <div style.min-width="{in_pixels(length * spacing)}px">
        <Drawing row={Row { first: 0, length, threads: all }} chosen={@chosen}>
          for position in 0..annals.rulings.size {
            <Choice
              position={position}
              count={annals.rulings.size}
              name={annals.name(position)}
              chosen={@chosen}
              is_faded={is_faded(all, @chosen, position)}
              on.choose={@last_chosen = if @chosen == position { none } else { some(position) }}
            >
              <Knot position={position} annals={annals}/>
            </Choice>
          }
          for position in annals.rulings.size..length {
            <Knot position={position} annals={annals}/>
          }
        </Drawing>
      </div>
    </div>
    <p class="offer" aria-live="polite">
      if @chosen is some(position) {
        <button class="small" on.click={on.look_up(position)}>
          "Go to {annals.name(position)} in the casebook"
        </button>
      } else {
        <small>"Choose a knot to pick out its threads."</small>
      }
    </p>
    for first in 0..length by printed_row_length {
      <PrintedRow annals={annals} row={printed_row(all, first)}/>
    }
  </figure>
}

fn is_faded(all: [Thread], chosen: Size?, position: Size) -> Bool {
  knot = chosen else return false
  knot != position and not all.any(it => it.touches(knot) and it.touches(position))
}

// Makes a knot into a button. Once one is chosen, Tab goes from it to the offer, and the others are
// still reached by the arrows.
view Choice(
  position: Size,
  count: Size,
  name: Str,
  chosen: Size?,
  is_faded: Bool,
  children: view(),
  on.choose,
) {
  <g
    id="knot-{position}"
    class="choice"
    class.faded={is_faded}
    role="button"
    tabindex={if chosen is none or chosen == position { 0 } else { -1 }}
    aria-label={name}
    aria-pressed={chosen == position}
    on.click={on.choose()}
    on.keydown={
      if event.key == "Enter" or event.key == " " {
        on.choose()
      } else {
        move = list_keys.move_for(event.key, :row) else return
        next = list_keys.item_after(move, position, count, :stop, _ => true) else return
        Window.focus("knot-{next}")
        Window.scroll_into_view("knot-{next}")
      }
      event.prevent_default()
    }
  >
    <rect x={x_of(position) - 43} y="-23" width="86" height="65" rx="8"/>
    children()
  </g>
}

view PrintedRow(annals: Annals, row: Row) {
  <div class="printed-row">
    <Drawing row={row}>
      for position in row.first..min(row.first + row.length, places(annals)) {
        <Knot position={position} annals={annals}/>
      }
    </Drawing>

    // A tag can name any number of rulings, so it's text that wraps, and not part of the drawing.
    <div class="tags">
      for i, ends in row.loose key i {
        <div class.tag={not ends.is_empty()}>
          for end in ends key end.words {
            <p class="strand-{end.strand.name}">
              <b>{end.words}</b>" {wording.numbers(end.others)}"
            </p>
          }
        </div>
      }
    </div>
  </div>
}

// The threads, and then the knots that it's given.
view Drawing(row: Row, children: view(), chosen: Size? = none) {
  above = 26 + room_for(row.threads, -1)
  below = 48 + room_for(row.threads, 1) + if row.loose.all(it => it.is_empty()) { 0 } else { 14 }

  <svg
    viewBox="{row.first * spacing} {-above} {row.length * spacing} {above + below}"
    role="group"
    aria-label="A chart of which rulings followed, distinguished and overturned which"
  >
    for i, thread in row.threads key i {
      is_picked = chosen is some(knot) and thread.touches(knot)
      <path
        class="thread strand-{thread.strand.name}"
        class.picked={is_picked}
        class.faded={chosen is not none and not is_picked}
        d={thread.path()}
      />
    }
    for i, ends in row.loose key i {
      for j, end in ends key j {
        x = x_of(row.first + i) + 4 * (2 * j + 1 - ends.size)
        <path class="loose-end strand-{end.strand.name}" d="M{x} 42V{below}"/>
      }
    }
    children()
  </svg>
}

view Knot(position: Size, annals: Annals) {
  if annals.rulings.get(position) is some(ruling) {
    <g
      class="knot for-{ruling.precedent.verdict.name}"
      class.cut={not ruling.is_in_force}
      transform="translate({x_of(position)} 0)"
    >
      <circle r="17"/>
      <text class="numeral" y="6">"{position + 1}"</text>
      <text class="name" y="35">{annals.title(position).replace("The ", "")}</text>
    </g>
  } else {
    <circle class="to-come" cx={x_of(position)} r="16"/>
  }
}
