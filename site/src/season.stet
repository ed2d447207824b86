// The current season, with all that it inherits: the casebook, and every dispute so far.
import ./argument { Decision }
import ./book { Book }
import ./challenges { Case, are_all_different, with_challenges }
import ./disputes { first_cases }
import ./rulings { Ruling }

pub const last_season = 5

// What the Secretary does is to sign a decision, or to stand again, which is none. So a save from
// before there were later seasons is a list of steps too.
pub type Step = Decision?

// A dispute is named by its position in `cases`. `openings` has, for each season, the size of the
// book when it opened.
pub type Season {
  pub readonly book: Book,
  pub readonly cases: List<Case>,
  pub readonly openings: List<Size>,
  steps: List<Step>,
}
  // A dispute never has two results standing at once.
  claim every i, one in @book.rulings {
    every j, other in @book.rulings {
      i == j or not (one.is_in_force and other.is_in_force and one.dispute == other.dispute)
    }
  }

  // The decisions that are saved are those in the book, and each was made on its dispute's facts.
  claim decisions_in(@steps).size == @book.rulings.size
  claim every position, ruling in @book.rulings {
    is_record_of(ruling, decisions_in(@steps)[position], @cases)
  }

  // No dispute is skipped.
  claim every ruling in @book.rulings {
    every dispute in 0..ruling.dispute {
      any other in @book.rulings { other.dispute == dispute }
    }
  }

  // No two disputes have the same facts, and each has something to be said for both sides.
  claim are_all_different(@cases)
  claim every case in @cases { case.is_contested() }

  claim 1 <= @openings.size <= last_season

  // Disputes are only ever added, and only as a season opens.
  claim every method { keeps_disputes(old self, self) }

spec fn keeps_disputes(was: Season, now: Season) -> Bool {
  (now.number() > was.number() or now.cases.size == was.cases.size)
    and now.cases.size >= was.cases.size
    and every dispute, case in was.cases { now.cases[dispute] == case }
}

spec fn decisions_in(steps: [Step]) -> [Decision] { steps.filter_map(step => step) }

spec fn is_record_of(ruling: Ruling, decision: Decision, cases: [Case]) -> Bool {
  ruling.dispute < cases.size
    and ruling.precedent.facts == cases[ruling.dispute].facts
    and ruling.precedent.verdict == decision.verdict
    and ruling.precedent.deciding == decision.deciding
    and ruling.overturned.map(it => it.position) == decision.overturns
}

pub fn Season.new() -> Season {
  Season { book: Book(), cases: first_cases, openings: [0], steps: [] }
}

pub fn Season.number(self) -> Size { @openings.size }

// The positions in the book of the first ruling signed in season `number`, and of the one after its
// last.
pub fn Season.span(self, number: Size) -> (Size, Size) {
  (@openings[number - 1], @openings.get(number) else @book.rulings.size)
}

// The position of the ruling that settles a dispute. A reopened dispute has none.
pub fn Season.result_of(self, dispute: Size) -> Size? {
  claim every position, ruling in @book.rulings {
    (result == position) == (ruling.is_in_force and ruling.dispute == dispute)
  }

  claim if result is some(position) { position < @book.rulings.size }

  @book.rulings.find_where(ruling => ruling.is_in_force and ruling.dispute == dispute)
}

pub fn Season.has_heard(self, dispute: Size) -> Bool {
  // A ruling that has fallen was a hearing too.
  claim result == any ruling in @book.rulings { ruling.dispute == dispute }

  @book.rulings.any(ruling => ruling.dispute == dispute)
}

// The earliest dispute with no result, so reopened ones are heard before anything new.
pub fn Season.next_dispute(self) -> Size? {
  // The season isn't over until every dispute has a result that stands.
  claim (result is none) == every dispute in 0..@cases.size { @result_of(dispute) is not none }
  claim if result is some(dispute) { @result_of(dispute) is none }
  claim if result is some(dispute) {
    dispute < @cases.size and every earlier in 0..dispute { @result_of(earlier) is not none }
  }

  // Nobody whose result was reopened waits behind a new dispute.
  claim if result is some(dispute) and not @has_heard(dispute) {
    every ruling in @book.rulings { @result_of(ruling.dispute) is not none }
  }

  for dispute in 0..@cases.size {
    if @result_of(dispute) is none { return dispute }
  }

  none
}

pub data SeasonOver {}

pub fn Season.decide(edit self, decision: Decision) {
  spec before = old self

  // It refuses just what the book objects to, or anything once the season is over. A refusal
  // changes nothing.
  claim succeeds
    == (before.next_dispute() is some(next)
      and before.book.objection(before.cases[next].facts, decision) is none)
  claim if fails { identical(self, before) }

  // It judges the next dispute on that dispute's facts, and saves the decision as it was made.
  claim if succeeds and before.next_dispute() is some(next) {
    @book.rulings.last() == before.book.draft(next, before.cases[next].facts, decision)
  }

  claim if succeeds { @steps == before.steps + [some(decision)] }

  // It takes the overturned rulings and their lists out of force, and changes no other ruling.
  claim if succeeds {
    every position, was in before.book.rulings {
      falls = before.book.falls(decision, position)
      @book.rulings[position] == Ruling { ..was, is_in_force: was.is_in_force and not falls }
    }
  }

  dispute = @next_dispute() else fail SeasonOver {}
  @book.enter(dispute, @cases[dispute].facts, decision)

  // No dispute has been skipped, since the old rulings are still there and this was the earliest.
  prove every position, was in before.book.rulings {
    @book.rulings[position].dispute == was.dispute
  }

  prove every earlier in 0..dispute {
    before.result_of(earlier) is some(at) and @book.rulings[at].dispute == earlier
  }

  prove every was in before.book.rulings {
    every earlier in 0..was.dispute {
      any other in @book.rulings { other.dispute == earlier }
    }
  }

  // So everything before this dispute has been heard too.
  prove every earlier in 0..dispute {
    any other in @book.rulings { other.dispute == earlier }
  }

  @steps.push(decision)
}

// Why the Secretary can't stand again.
pub type Bar = unfinished | served_in_full | no_disputes

pub fn Season.bar(self) -> Bar? {
  if @next_dispute() is not none { return :unfinished }
  if @number() == last_season { return :served_in_full }
  if @next_cases().size == @cases.size { :no_disputes } else { none }
}

fn Season.next_cases(self) -> List<Case> { with_challenges(@book.rulings, @cases, @number() + 1) }

pub fn Season.stand_again(edit self) {
  spec before = old self
  spec is_over = before.next_dispute() is none

  // It's allowed just when a season before the fifth has ended, and somebody has a dispute.
  claim succeeds
    == (is_over and before.number() < 5 and before.next_cases().size > before.cases.size)
  claim succeeds == (before.bar() is none)
  claim if fails { identical(self, before) }

  // The casebook is kept, and the new season has just what the members bring to it.
  claim @book == before.book
  claim if succeeds {
    @cases == with_challenges(@book.rulings, before.cases, @number())
      and @openings == before.openings + [@book.rulings.size]
      and @steps == before.steps + [none]
  }

  claim every dispute in before.cases.size..@cases.size {
    @cases[dispute].season == @number()
      and @cases[dispute].is_well_aimed(@book.rulings, before.cases)
  }

  if @bar() is some(bar) { fail bar }
  @cases = @next_cases()
  @openings.push(@book.rulings.size)
  @steps.push(none)
}

// A season's disputes were chosen from the rulings before it, and never change. So those rulings
// have to stay.
pub fn Season.can_take_back(self) -> Bool { @steps.last() is some(some(_)) }

pub data NothingToTakeBack {}

// Goes back to just before the latest ruling was signed, and returns the decision that made it.
pub fn Season.take_back(edit self) -> Decision {
  claim succeeds == (old self).can_take_back()
  claim if fails { identical(self, old self) }
  claim if succeeds {
    @steps + [some(result)] == old @steps and replayed(@steps) == self
  }

  some(some(decision)) = copy @steps.last() else fail NothingToTakeBack {}
  earlier = Season.from_stand_in(@steps[..@steps.size - 1]) else panic("each step was accepted")
  if earlier.cases != @cases { panic("signing changes no dispute") }
  proof loads_as_it_was_played(@steps[..@steps.size - 1])
  self = earlier
  decision
}

// A season is saved as the steps that led to it. Loading takes them again, so it refuses any that
// break the rules.
pub Season is StandIn {
  fn stand_in(self) -> List<Step> { @steps }

  fn from_stand_in(take steps: List<Step>) -> Season? {
    claim result == replayed(old steps)

    var season = Season()
    for step in steps {
      season.repeat(step) catch _ { return none }
    }

    season
  }
}

fn Season.repeat(edit self, step: Step) {
  if step is some(decision) { @decide(decision) } else { @stand_again() }
}

// `repeat` on a copy, which is a form that a claim can call.
pub fn Season.after(self, take step: Step) -> Season? {
  var next = self
  next.repeat(step) catch _ { return none }
  next
}

// The season that's reached by taking these steps in turn, if they're all accepted.
spec fn replayed(steps: [Step]) -> Season? {
  last = steps.last() else return Season()
  earlier = replayed(steps[..steps.size - 1]) else return none
  earlier.after(last)
}

// Any season that can be played is saved as just the steps that were taken, and loads from them as
// it was.
pub proof fn loads_as_it_was_played(steps: [Step]) {
  claim if replayed(steps) is some(season) {
    season.stand_in() == steps and Season.from_stand_in(season.stand_in()) == season
  }

  if steps.size > 0 { loads_as_it_was_played(steps[..steps.size - 1]) }
}

// `take_back` on a copy, which is a form that a claim can call.
pub fn Season.taken_back(self) -> (Season, Decision)? {
  var earlier = self
  decision = earlier.take_back() catch _ { return none }
  (earlier, decision)
}

// In any season that can be played, a ruling that has just been signed can be taken back. That
// gives the season as it was before, and the decision as it was signed.
pub proof fn takes_back_just_what_was_signed(steps: [Step], decision: Decision) {
  claim if replayed(steps) is some(before) and before.after(decision) is some(signed) {
    if signed.taken_back() returns taken { taken == (before, decision) }
  }

  // It passes both of the checks that `take_back` makes as it runs.
  claim if replayed(steps) is some(before) and before.after(decision) is some(signed) {
    Season.from_stand_in(signed.steps[..signed.steps.size - 1]) == before
      and signed.cases == before.cases
  }

  loads_as_it_was_played(steps)
}

// Nothing is lost by taking back, since signing what's returned gives the same season again.
pub proof fn signs_again_as_it_was(steps: [Step]) {
  claim if replayed(steps) is some(season) and season.taken_back() is some((earlier, decision)) {
    earlier.after(decision) == season
  }

  loads_as_it_was_played(steps)
}

// The rulings that can be taken back are just those that were signed in the current season.
pub proof fn takes_back_only_this_season(steps: [Step]) {
  claim if replayed(steps) is some(season) {
    (first, end) = season.span(season.number())
    first <= end and season.can_take_back() == (first < end)
  }

  if steps.size > 0 { takes_back_only_this_season(steps[..steps.size - 1]) }
}
