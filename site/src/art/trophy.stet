// The club's one trophy, on a plinth with a brass plate for each dispute's prize. The plinth isn't
// part of the drawing, so that on a phone its plates wrap, and don't shrink.
import ../annals { Annals }
import ../disputes { Dispute }
import ../honours { Engraving }
import ../rulings { Ruling }
import ../stories { subject_of }
import ../wording
import ./cup { Cup, Ornament }
import ./obstacles { Obstruction }

data Tier { season: Size, first: Size, end: Size }

// The first season has three tiers, and each later one adds another underneath.
fn tiers(annals: Annals) -> List<Tier> {
  var found = [(0, 3), (3, 7), (7, 12)].map(((first, end)) => Tier { season: 1, first, end })
  for season in 2..=annals.disputes[annals.disputes.size - 1].season {
    (first, end) = annals.dispute_span(season)
    found.push(Tier { season, first, end })
  }

  found
}

pub view Trophy(annals: Annals) {
  <div class="trophy">
    <svg class="cup inked" viewBox="-205 -345 410 345" role="img" aria-label="The Quibbling Cup">
      <Cup names_struck={honours.names_struck(annals.rulings)}/>
      for dispute in honours.ornaments(annals.rulings) {
        if annals.disputes[dispute].origin is :incident(incident) {
          <Ornament incident={incident}/>
        }
      }
    </svg>
    for tier in tiers(annals) key tier.first {
      <Plinth tier={tier} annals={annals}/>
    }
  </div>
}

view Plinth(tier: Tier, annals: Annals) {
  <div class="tier" class.added={tier.season > 1}>
    if tier.season > 1 {
      <div class="ledge">
        <p>"The {wording.season(tier.season)}"</p>
        for dispute in honours.ornaments(annals.rulings).filter(it => tier.first <= it < tier.end) {
          <Keepsake dispute={annals.disputes[dispute]}/>
        }
      </div>
    }
    for dispute in tier.first..tier.end {
      <div class="plate" data-dispute={dispute}>
        <Plate prize={annals.disputes[dispute].prize} names={honours.plate(annals, dispute)}/>
      </div>
    }
  </div>
}

// The cup is full, so a later season's ornaments go on its own tier.
view Keepsake(dispute: Dispute) {
  :yarn(yarn) = subject_of(dispute) else return

  <svg class="ornament inked" viewBox="-84 -132 168 138" role="img" aria-label={yarn.title}>
    <Obstruction obstacle={yarn.obstacle}/>
  </svg>
}

view Plate(prize: Str, names: List<Engraving>) {
  <p class="prize">{prize}</p>
  for line, name in names key line {
    <p
      class="engraved"
      class.struck={name.is_struck}
      role={if name.is_struck { "deletion" } else { "paragraph" }}
    >
      "{name.member.engraved}{if name.has_asterisk { "*" } else { "" }}"
    </p>
  }
}
