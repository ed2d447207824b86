import ./secretaries { eventful, season_of }

fn earned_by(verdicts: [Verdict]) -> Reputation { earned(season_of(verdicts).book.rulings) }

test "each reputation can be earned" {
  expect earned_by(List.filled(12, Verdict.counts)) == :soft_touch
  expect earned_by(List.filled(12, Verdict.dead)) == :undertaker
  expect earned_by(List.filled(11, Verdict.counts) + [Verdict.dead]) == :rock
  expect earned_by([
    :counts, :dead, :counts, :counts, :dead, :dead, :counts, :counts, :counts, :dead, :counts,
    :dead,
  ]) == :hair_splitter
  expect earned_by(eventful) == :reformer
  expect earned_by(eventful + [Verdict.dead, :counts]) == :weathervane
}
