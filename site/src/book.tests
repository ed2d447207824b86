import ./facts { Verdict }

const tea_tent: List<Fact> = [:own_steam, :vicar, :left_green, :tea]

// The second ruling follows the first, and the third follows only the second.
fn chain_of_three() -> Book {
  var book = Book()
  book.enter(0, tea_tent, Decision { verdict: :counts, deciding: [:vicar] })
  book.enter(1, [:vicar, :announced, :tea], Decision { verdict: :counts, deciding: [:announced] })
  book.enter(2, [:announced, :tea], Decision { verdict: :counts, deciding: [:announced] })
  book
}

test "a decision needs a reason, and an answer to whatever is cited against it" {
  var book = chain_of_three()
  expect book.enter(3, tea_tent, Decision { verdict: :dead }) fails :no_reason
  expect book.enter(3, tea_tent, Decision { verdict: :dead, deciding: [:tea] }) fails :unanswered(0)
  expect book.enter(3, tea_tent, Decision {
    verdict: :dead,
    deciding: [:tea],
    overturns: [9],
  }) fails :not_cited(9)
}

test "overturning a ruling reopens the chain that hung from it, and no more" {
  var book = chain_of_three()
  book.enter(3, [:applause, :slow], Decision { verdict: :counts, deciding: [:applause] })
  expect book.rulings.map(ruling => ruling.followed) == [[], [0], [1], []]
  book.enter(4, tea_tent, Decision { verdict: :dead, deciding: [:tea], overturns: [0] })
  expect book.rulings[4].overturned == [Overturning { position: 0, reopened: [1, 2] }]
  expect book.rulings.map(ruling => ruling.is_in_force) == [false, false, false, true, true]
}

// Three facts on each side are few enough that generated cases often bind each other. In the model
// below, a set of them is the bits of a number.
const few_facts: List<Fact> = [:own_steam, :vicar, :announced, :left_green, :tea, :animal]

fn facts_in(bits: Int) -> List<Fact> {
  few_facts.filter(fact => (bits >> (few_facts.find(fact) else 0)) % 2 == 1)
}

fn bits_for(verdict: Verdict) -> Int {
  if verdict == :counts { 0b000111 } else { 0b111000 }
}

// `rests_on` has every ruling that this one relies on, however indirectly.
data Modelled { facts: Int, verdict: Verdict, deciding: Int, rests_on: Set<Size>, stands: Bool }

fn Modelled.binds(self, facts: Int) -> Bool {
  (@deciding & ~facts) == 0 and (facts & ~@facts & ~bits_for(@verdict)) == 0
}

fn model_reopened(model: [Modelled], target: Size) -> List<Size> {
  var found = List<Size>()
  for position, ruling in model {
    if ruling.stands and ruling.rests_on.has(target) { found.push(position) }
  }

  found
}

fn add_to_model(edit model: List<Modelled>, take ruling: Modelled, overturns: [Size]) {
  for position in 0..model.size {
    edit earlier = model[position]
    if overturns.any(target => target == position or earlier.rests_on.has(target)) {
      earlier.stands = false
    }

    is_adopted = (earlier.deciding & ~ruling.deciding) == 0
    if earlier.stands and (earlier.binds(ruling.facts) or is_adopted) {
      ruling.rests_on.add(position)
      ruling.rests_on.add_all(earlier.rests_on)
    }
  }

  model.push(ruling)
}

test "a Secretary who overturns whatever is in the way gets the same book as a plain model" (
  cases: List<(u8, Verdict, u8)>,
) {
  var book = Book(), model = List<Modelled>()
  for dispute, (drawn_facts, verdict, drawn_marks) in cases {
    bits = Int(drawn_facts) % 64
    marks = bits & bits_for(verdict) & ~Int(drawn_marks)
    if marks == 0 { continue }
    var decision = Decision { verdict, deciding: facts_in(marks), missing: facts_in(63 - bits) }
    while book.objection(facts_in(bits), decision) is some(:unanswered(position)) {
      decision.overturns.push(position)
    }

    book.enter(dispute, facts_in(bits), decision)
    expect book.rulings[model.size].overturned.map(it => it.reopened)
      == decision.overturns.map(target => model_reopened(model, target))
    add_to_model(
      edit model,
      Modelled { facts: bits, verdict, deciding: marks, rests_on: Set(), stands: true },
      decision.overturns,
    )
    expect book.rulings.map(ruling => ruling.is_in_force) == model.map(ruling => ruling.stands)
  }
}
