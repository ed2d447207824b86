// What one ruling means for a later case.
import ./facts { Fact, Verdict }

// The part of a ruling that can be cited: all the facts of its case, the verdict, and the facts
// that the Secretary said had decided it.
pub data Precedent { facts: List<Fact>, verdict: Verdict, deciding: List<Fact> }

// A ruling needs a reason, and each reason has to be a fact of the case that speaks for the
// verdict.
pub fn Precedent.is_reasoned(self) -> Bool {
  spec are_sound = every fact in @deciding { @facts.has(fact) and fact.favours == @verdict }
  claim result == (@deciding.size >= 1 and are_sound)

  not @deciding.is_empty() and @deciding.all(fact => @facts.has(fact) and fact.favours == @verdict)
}

// Whether all the deciding facts are among `facts`, whatever else is there.
pub fn Precedent.is_on_point(self, facts: [Fact]) -> Bool {
  claim result == every fact in @deciding { facts.has(fact) }

  @deciding.all(fact => facts.has(fact))
}

pub fn Precedent.binds(self, facts: [Fact]) -> Bool {
  spec has_all_deciding = every fact in @deciding { facts.has(fact) }
  spec has_new_opposing = any fact in facts { fact.favours != @verdict and not @facts.has(fact) }
  claim result == (has_all_deciding and not has_new_opposing)

  @is_on_point(facts) and facts.all(fact => fact.favours == @verdict or @facts.has(fact))
}

// What the claims mean by "relied on", in README.md's words. It calls none of the code, so that a
// slip there can't change it too.
pub spec fn relied_on(later: Precedent, earlier: Precedent) -> Bool {
  had_its_reasons = every fact in earlier.deciding { later.facts.has(fact) }
  had_new_opposing = any fact in later.facts {
    fact.favours != earlier.verdict and not earlier.facts.has(fact)
  }

  gave_its_reasons = every fact in earlier.deciding { later.deciding.has(fact) }
  later.verdict == earlier.verdict
    and ((had_its_reasons and not had_new_opposing) or gave_its_reasons)
}

// How much trouble a citation is.
pub table Force | label: Str {
  binding       | "Binding"
  arguable      | "Arguable"
  stretched     | "A stretch"
}

pub fn Precedent.force(self, facts: [Fact]) -> Force {
  claim (result.label == "Binding") == @binds(facts)
  claim (result.label == "A stretch") == any fact in @deciding { not facts.has(fact) }

  if @binds(facts) { return :binding }
  if @is_on_point(facts) { :arguable } else { :stretched }
}

// What the Secretary gets by pointing at one fact. Only the first two are real differences.
pub table Comparison | is_real: Bool {
  deciding_fact_gone | true
  new_opposing_fact  | true
  same_in_both       | false
  never_mattered     | false
  only_strengthens   | false
}

pub fn Precedent.compare(self, facts: [Fact], fact: Fact) -> Comparison {
  if @deciding.has(fact) and not facts.has(fact) { return :deciding_fact_gone }
  if @facts.has(fact) == facts.has(fact) { return :same_in_both }
  match (facts.has(fact), fact.favours == @verdict) {
    (true, false) => :new_opposing_fact
    (false, true) => :never_mattered
    else => :only_strengthens
  }
}

// Two rulings contradict each other if each had the other's reasons before it, and ruled against
// them.
pub fn Precedent.contradicts(self, other: Precedent) -> Bool {
  @verdict != other.verdict and @is_on_point(other.facts) and other.is_on_point(@facts)
}

// There's a real difference to point to exactly when the ruling doesn't bind.
pub proof fn binds_unless_different(precedent: Precedent, facts: [Fact]) {
  claim precedent.binds(facts) == every fact: Fact { not precedent.compare(facts, fact).is_real }
}

// A case that has lost none of the winner's facts, and gained none of the loser's, is bound however
// the ruling was worded.
pub proof fn binds_any_case_as_strong(precedent: Precedent, facts: [Fact]) {
  require precedent.is_reasoned()
  require every fact in precedent.facts { fact.favours != precedent.verdict or facts.has(fact) }
  require every fact in facts {
    fact.favours == precedent.verdict or precedent.facts.has(fact)
  }

  claim precedent.binds(facts)
}

// Only rulings that contradict each other can bind one case both ways.
pub proof fn agree_unless_contradictory(one: Precedent, other: Precedent, facts: [Fact]) {
  require one.is_reasoned() and other.is_reasoned() and not one.contradicts(other)
  claim if one.binds(facts) and other.binds(facts) { one.verdict == other.verdict }
}
