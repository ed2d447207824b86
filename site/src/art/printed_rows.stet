// The chart on paper. It's split into short rows, and a thread between two has a tag at each end.
import ../annals { Annals }
import ../wording
import ./knots { Drawing, Knot }
import ./threads { Row, Strand, Thread, places, x_of }

// With this many, the names are over 7 points on A4, even inside margins of an inch.
const printed_row_length = 8

// The threads of one kind that join a knot to other rows, and the rulings at their far ends.
data LooseEnd { strand: Strand, words: Text, others: List<Size> }

fn loose_ends(crossing: [Thread], position: Size) -> List<LooseEnd> {
  var found = List<LooseEnd>()
  for strand in Strand.all {
    earlier = crossing.filter(it => it.strand == strand and it.from == position).map(it => it.to)
    later = crossing.filter(it => it.strand == strand and it.to == position).map(it => it.from)
    found.push(LooseEnd { strand, words: strand.verb, others: earlier.sorted() })
    found.push(LooseEnd { strand, words: "{strand.label} by", others: later })
  }

  found.filter(end => not end.others.is_empty())
}

pub view PrintedRows(annals: Annals, all: List<Thread>) {
  for first in 0..places(annals) by printed_row_length {
    <PrintedRow annals={annals} all={all} first={first}/>
  }
}

view PrintedRow(annals: Annals, all: List<Thread>, first: Size) {
  end = first + printed_row_length
  within = all.filter(it => first <= it.to and it.from < end)
  crossing = all.filter(it => (first <= it.from < end) != (first <= it.to < end))
  row = Row { first, length: printed_row_length, threads: within }
  tags = List.filled_by(printed_row_length, i => loose_ends(crossing, first + i))
  below = row.room_below() + if crossing.is_empty() { 0 } else { 14 }

  <div class="printed-row">
    <Drawing row={row} below={below}>
      for i, ends in tags key i {
        for j, loose in ends key j {
          x = x_of(first + i) + 4 * (2 * j + 1 - ends.size)
          <path class="loose-end strand-{loose.strand.name}" d="M{x} 42V{below}"/>
        }
      }
      for position in first..min(end, places(annals)) {
        <Knot position={position} annals={annals}/>
      }
    </Drawing>

    // A tag can name any number of rulings, so it's text that wraps, and not part of the drawing.
    <div class="tags">
      for i, ends in tags key i {
        <div class.tag={not ends.is_empty()}>
          for loose in ends key loose.words {
            <p class="strand-{loose.strand.name}">
              <b>{loose.words}</b>" {wording.numbers(loose.others)}"
            </p>
          }
        </div>
      }
    </div>
  </div>
}
