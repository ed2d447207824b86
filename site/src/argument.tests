fn ruled(facts: List<Fact>, verdict: Verdict, deciding: List<Fact>) -> Ruling {
  Ruling { dispute: 0, precedent: Precedent { facts, verdict, deciding } }
}

fn earlier() -> List<Ruling> {
  [
    ruled([:own_steam, :vicar, :tea], :counts, [:vicar]),
    Ruling { ..ruled([:vicar, :announced, :tea], :counts, [:vicar, :announced]), followed: [0] },
    ruled([:committee, :animal, :slow], :dead, [:animal, :slow]),
    Ruling { ..ruled([:applause, :animal], :dead, [:animal]), is_in_force: false },
  ]
}

test "a member cites every standing ruling on their side whose deciding facts are present" {
  expect citations(earlier(), [:vicar, :announced, :animal], :counts) == [0, 1]
  expect citations(earlier(), [:vicar, :animal, :slow], :counts) == [0]
  expect citations(earlier(), [:vicar, :animal, :slow], :dead) == [2]
  expect citations([], [:vicar], :counts) == []
}

test "a member with nothing on point tries a near miss, but not a ruling with nothing in common" {
  expect citations(earlier(), [:vicar, :animal], :dead) == [2]
  expect citations(earlier(), [:vicar, :tea], :dead) == []
}

test "a ruling that binds is followed, whichever facts are marked" {
  decision = Decision { verdict: :counts, deciding: [:applause] }
  expect decision.answer(earlier(), [:vicar, :applause, :tea], 0) == :followed
}

test "a ruling that doesn't bind is followed only by giving its reasons" {
  case: List<Fact> = [:vicar, :applause, :animal]
  expect Decision { verdict: :counts, deciding: [:vicar] }.answer(earlier(), case, 0) == :followed
  expect Decision { verdict: :counts, deciding: [:applause] }.answer(earlier(), case, 0)
    == :not_needed
}

test "a new fact answers a ruling only if it's marked as having mattered" {
  case: List<Fact> = [:vicar, :tea, :animal]
  on_tea = Decision { verdict: :dead, deciding: [:tea], missing: [:animal] }
  on_both = Decision { verdict: :dead, deciding: [:tea, :animal] }
  expect on_tea.answer(earlier(), case, 0) == :unanswered
  expect on_both.answer(earlier(), case, 0) == :distinguished(:animal)
}

test "a near miss is answered by pointing at what's missing" {
  decision = Decision { verdict: :counts, deciding: [:committee], missing: [:slow] }
  expect decision.answer(earlier(), [:committee, :animal], 2) == :distinguished(:slow)
  expect decision.answer(earlier(), [:committee, :animal, :slow], 2) == :unanswered
}

test "overturning a ruling also answers one that relied on it" {
  case: List<Fact> = [:vicar, :announced, :tea]
  decision = Decision { verdict: :dead, deciding: [:tea], overturns: [0] }
  expect decision.answer(earlier(), case, 0) == :overturned
  expect decision.answer(earlier(), case, 1) == :falls_with(0)
  expect Decision { ..decision, overturns: [1] }.answer(earlier(), case, 0) == :unanswered
}
