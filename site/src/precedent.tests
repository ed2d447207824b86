const tea_tent = Precedent {
  facts: [:own_steam, :vicar, :left_green, :tea],
  verdict: :counts,
  deciding: [:own_steam],
}

test "a ruling binds a case with its deciding facts and no new opposing ones" {
  expect tea_tent.binds(tea_tent.facts)
  expect tea_tent.binds([:own_steam, :tea])
  expect tea_tent.binds([:own_steam, :applause])
  expect not tea_tent.binds([:vicar, :left_green])
  expect not tea_tent.binds([:own_steam, :vicar, :animal])
  expect not tea_tent.binds([])
}

test "only a missing deciding fact or a new opposing one is a real difference" {
  later: List<Fact> = [:applause, :left_green, :animal]
  expect tea_tent.compare(later, :own_steam) == :deciding_fact_gone
  expect tea_tent.compare(later, :animal) == :new_opposing_fact
  expect tea_tent.compare(later, :left_green) == :same_in_both
  expect tea_tent.compare(later, :slow) == :same_in_both
  expect tea_tent.compare(later, :vicar) == :never_mattered
  expect tea_tent.compare(later, :applause) == :only_strengthens
  expect tea_tent.compare(later, :tea) == :only_strengthens
}

test "a reason has to be a fact of the case that favours the verdict" {
  expect tea_tent.is_reasoned()
  expect not Precedent { ..tea_tent, deciding: [] }.is_reasoned()
  expect not Precedent { ..tea_tent, deciding: [:tea] }.is_reasoned()
  expect not Precedent { ..tea_tent, deciding: [:applause] }.is_reasoned()
}
