import ./disputes { first_cases }
import ./facts { Verdict }
import ./season { Season }
import ./secretaries { lenient_seasons, season_of }

fn brought_after(season: Season) -> List<Case> {
  with_challenges(season.book.rulings, first_cases, 2)[12..]
}

fn summary(case: Case) -> Text {
  challenge = case.challenge else panic("somebody brought it")
  "{challenge.member.name}’s {challenge.kind().label} at {challenge.target + 1}, "
    + "{case.bowler.name} v {case.opponent.name}: {case.facts.map(it => it.name).join(" ")}"
}

test "after a lenient season, each member brings the kind that they prefer" {
  expect brought_after(lenient_seasons(1)).map(summary) == [
    "pargeter’s try-on at 12, pargeter v blount: own_steam left_green tea animal slow dressed",
    "blount’s loophole at 8, kevin v blount: vicar left_green animal slow",
    "thrupp’s try-on at 11, thrupp v nair: own_steam left_green slow",
    "okafor’s loophole at 7, pargeter v okafor: announced left_green tea slow",
    "nair’s try-on at 9, nair v thrupp: own_steam tea",
    "kevin’s loophole at 10, okafor v kevin: applause left_green tea animal slow dressed",
  ]
}

test "after a strict season, every try-on would repeat a dispute, so they all bring loopholes" {
  expect brought_after(season_of(List.filled(12, Verdict.dead))).filter_map(it => it.challenge) == [
    Challenge { member: :pargeter, target: 6, extra: :vicar },
    Challenge { member: :blount, target: 2, extra: :applause },
    Challenge { member: :thrupp, target: 8, extra: :vicar },
    Challenge { member: :okafor, target: 9, extra: :vicar },
    Challenge { member: :nair, target: 10, extra: :vicar },
    Challenge { member: :kevin, target: 7, extra: :own_steam },
  ]
}

test "a member who has lost nothing brings nothing" {
  verdicts = List.filled_by(12, i => if i is 3 | 7 { Verdict.counts } else { Verdict.dead })
  cases = brought_after(season_of(verdicts))
  expect cases.size == 5 and cases.all(case => case.challenge?.member != Member.kevin)
  expect summary(cases[1])
    == "blount’s loophole at 8, kevin v blount: vicar announced committee left_green animal slow"
}
