// The decisions that are being drafted for the dispute on the table, one for each side.
import ./argument { Decision }
import ./facts { Fact, Verdict }
import ./precedent { Precedent }

// There's none until a verdict has been chosen.
pub var on_show: Decision? = none

// This stays as it was left, until `choose` goes back to it.
pub var other_side: Decision? = none

// Drops both drafts, and shows this one instead.
pub fn reset(take draft: Decision?) { (@on_show, @other_side) = (draft, none) }

pub fn choose(verdict: Verdict) {
  // Choosing never loses the draft that was on show, and going back to a side shows its own.
  claim if old @on_show is some(was) { @on_show == was or @other_side == was }
  claim if old @on_show?.verdict != verdict and old @other_side?.verdict == verdict {
    @on_show == old @other_side
  }

  if @on_show?.verdict == verdict { return }
  (@on_show, @other_side) = (@other_side else Decision { verdict }, @on_show)
}

pub fn mark(fact: Fact, has_mattered: Bool) {
  if edit @on_show is some(draft) {
    draft.deciding.retain(other => other != fact)
    if has_mattered { draft.deciding.push(fact) }
  }
}

pub fn follow(cited: Precedent) {
  choose(cited.verdict)
  for fact in cited.deciding { mark(fact, true) }
}

// `difference` is either a fact that decided the cited ruling, or a new one that speaks against it.
pub fn distinguish(cited: Precedent, difference: Fact) {
  choose(cited.verdict.opposite())
  if difference.favours != cited.verdict {
    mark(difference, true)
  } else if edit @on_show is some(draft) {
    draft.missing.push(difference)
  }
}

// Nothing is struck out until the draft is signed.
pub fn overturn(cited: Precedent, position: Size) {
  choose(cited.verdict.opposite())
  if edit @on_show is some(draft) and not draft.overturns.has(position) {
    draft.overturns.push(position)
  }
}

pub fn let_stand(position: Size) {
  // It withdraws that overturning, and changes nothing else in either draft.
  claim @other_side == old @other_side
  claim if old @on_show is some(was) {
    @on_show == Decision { ..was, overturns: was.overturns.filter(it => it != position) }
  }

  if edit @on_show is some(draft) { draft.overturns.retain(other => other != position) }
}
