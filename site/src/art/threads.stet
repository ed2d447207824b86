// The chart's geometry: a place for each ruling, and a thread to each earlier one that it dealt
// with.
import ../annals { Annals }
import ../rulings { Ruling }

pub const spacing = 90

pub fn x_of(position: Size) -> Int { position * spacing + spacing / 2 }

// Each dispute with no result has an empty place after the rulings.
pub fn places(annals: Annals) -> Size {
  annals.rulings.size + annals.disputes.size - annals.rulings.count(ruling => ruling.is_in_force)
}

// Threads that follow go over the row, and the others go under its labels.
pub table Strand | label: Str      | verb: Str       | start: Int | direction: Int {
  followed       | "Followed"      | "Follows"       | -18        | -1
  distinguished  | "Distinguished" | "Distinguishes" | 42         | 1
  overturned     | "Overturned"    | "Overturns"     | 42         | 1
}

pub data Thread { strand: Strand, from: Size, to: Size }

pub fn threads_of(rulings: [Ruling]) -> List<Thread> {
  var found = List<Thread>()
  for from, ruling in rulings {
    for to in ruling.followed { found.push(Thread { strand: :followed, from, to }) }
    for to in ruling.distinguished { found.push(Thread { strand: :distinguished, from, to }) }
    for it in ruling.overturned {
      found.push(Thread { strand: :overturned, from, to: it.position })
    }
  }

  found
}

fn Thread.sag(self) -> Int { min(12 + (@from - @to) * 9, 120) }

pub fn Thread.path(self) -> Text {
  // A curve gets half way to its control point.
  control = @strand.start + 2 * @sag() * @strand.direction
  "M{x_of(@from)} {@strand.start}Q{(x_of(@from) + x_of(@to)) / 2} {control} {x_of(@to)} {@strand.start}"
}

pub fn Thread.touches(self, position: Size) -> Bool { @from == position or @to == position }

// A stretch of the chart with room for `length` knots, and the threads that have both ends in it.
pub data Row { first: Size, length: Size, threads: List<Thread> }

pub fn Row.room_above(self) -> Int { 26 + room_for(@threads, -1) }

pub fn Row.room_below(self) -> Int { 48 + room_for(@threads, 1) }

fn room_for(all: [Thread], direction: Int) -> Int {
  all.filter(thread => thread.strand.direction == direction).map(thread => thread.sag()).max()
    else 0
}
