// A ruling as it's recorded, and what rests on it. Rulings name each other by their positions in
// the book, which never change.
import ./precedent { Precedent }

// A ruling that was overturned, with the later results that were reopened for having relied on it.
pub data Overturning { position: Size, reopened: List<Size> }

pub data Ruling {
  dispute: Size,
  precedent: Precedent,
  followed: List<Size> = [],
  distinguished: List<Size> = [],
  overturned: List<Overturning> = [],
  is_in_force: Bool = true,
}

// Whether this ruling overturned the one at `position`, or reopened it.
pub fn Ruling.brings_down(self, position: Size) -> Bool {
  @overturned.any(it => it.position == position or it.reopened.has(position))
}

// Positions are listed oldest first, and once each.
pub spec fn is_increasing(positions: [Size]) -> Bool {
  every later in 0..positions.size {
    every earlier in 0..later { positions[earlier] < positions[later] }
  }
}

pub spec fn is_each_once<T: Equal>(items: [T]) -> Bool {
  every later in 0..items.size {
    every earlier in 0..later { items[earlier] != items[later] }
  }
}

// A ruling follows only earlier ones that went the same way.
pub spec fn follow_properly(rulings: [Ruling]) -> Bool {
  every later in 0..rulings.size {
    every earlier in rulings[later].followed {
      earlier < later and rulings[earlier].precedent.verdict == rulings[later].precedent.verdict
    }
  }
}

// The standing results that relied on the ruling at `target`: those that followed it, and those
// that followed one of them.
pub fn relying_on(rulings: [Ruling], target: Size) -> List<Size> {
  proved require follow_properly(rulings)
  claim every later in 0..rulings.size {
    result.has(later)
      == (rulings[later].is_in_force
        and any earlier in rulings[later].followed { earlier == target or result.has(earlier) })
  }

  claim every later in result { target < later < rulings.size }
  claim every later in result {
    rulings[later].precedent.verdict == rulings[target].precedent.verdict
  }

  claim every i in 1..result.size { result[i - 1] < result[i] }

  var found = List<Size>()
  for position, ruling in rulings {
    has_relied = ruling.followed.any(earlier => earlier == target or found.has(earlier))
    if ruling.is_in_force and has_relied { found.push(position) }
  }

  found
}

// What became of a ruling. One that was reopened had relied on `cause`, which `by` overturned.
pub type Fate = standing | overturned(by: Size) | reopened(by: Size, cause: Size)

pub fn fate(rulings: [Ruling], position: Size) -> Fate {
  claim never panics
  claim (result is :standing) == every ruling in rulings { not ruling.brings_down(position) }
  claim if result is :overturned(by) {
    by < rulings.size and any it in rulings[by].overturned { it.position == position }
  }

  // A ruling that was both overturned and reopened counts as overturned.
  claim if result is :reopened(by, cause) {
    by < rulings.size
      and (any it in rulings[by].overturned { it.position == cause and it.reopened.has(position) })
      and every it in rulings[by].overturned { it.position != position }
  }

  by = rulings.find_where(later => later.brings_down(position)) else return :standing
  overturned = rulings[by].overturned
  if overturned.any(it => it.position == position) { return :overturned(by) }
  cause = overturned.first_where(it => it.reopened.has(position)) else panic("it fell somehow")
  :reopened(by, cause.position)
}

// The positions of all the rulings on one dispute, oldest first.
pub fn hearings(rulings: [Ruling], dispute: Size) -> List<Size> {
  var found = List<Size>()
  for position, ruling in rulings {
    if ruling.dispute == dispute { found.push(position) }
  }

  found
}
