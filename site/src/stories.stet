// Gives each later dispute its title, its prize and its words.
import ./challenges { Case }
import ./disputes { Dispute, Incident, first_disputes }
import ./members { Member }
import ./yarns/fifth { fifth_season }
import ./yarns/fourth { fourth_season }
import ./yarns/second { second_season }
import ./yarns/third { third_season }
import ./yarns/yarn { Yarn }

const yarns: List<List<Yarn>> = [second_season, third_season, fourth_season, fifth_season]

// A member brings one dispute a season at most, so no two disputes share a yarn.
pub fn yarn_for(season: Size, member: Member) -> Yarn { yarns[season - 2][Int(member)] }

// What a dispute's picture is of.
pub type Subject = incident(Incident) | yarn(Yarn)

pub fn subject_of(dispute: Dispute) -> Subject {
  match dispute.origin {
    :incident(incident) => :incident(incident)
    :challenge(challenge) => :yarn(yarn_for(dispute.season, challenge.member))
  }
}

table date(member: Member) -> Str {
  :pargeter => "1 May"
  :blount   => "29 May"
  :thrupp   => "26 June"
  :okafor   => "24 July"
  :nair     => "21 August"
  :kevin    => "18 September"
}

// Every dispute so far, as the page shows it.
pub fn tell(cases: [Case]) -> List<Dispute> { first_disputes + cases.filter_map(tell_later) }

fn tell_later(case: Case) -> Dispute? {
  challenge = try case.challenge
  yarn = yarn_for(case.season, challenge.member)
  Dispute {
    season: case.season,
    origin: :challenge(challenge),
    title: yarn.title,
    date: date(challenge.member),
    prize: yarn.prize,
    bowler: case.bowler,
    opponent: case.opponent,
    facts: case.facts,
    story: yarn.story(case),
    plea: yarn.plea,
    protest: yarn.protest,
  }
}
