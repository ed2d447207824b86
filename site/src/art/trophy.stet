// The club's one trophy, on a plinth with a brass plate for each dispute's prize.
import ../disputes { Dispute }
import ../honours { Engraving }
import ../rulings { Ruling }
import ./cup { Cup, Ornament }

const plate_pitch = 128
const line_height = 22

data Tier { first: Size, plates: Size, top: Int, height: Int }

// Each tier is as deep as its most amended plate needs.
fn tiers(disputes: [Dispute], rulings: [Ruling]) -> List<Tier> {
  var found = List<Tier>(), first = 0, top = 0
  for plates in [3, 4, 5] {
    var lines = 1
    for dispute in first..first + plates {
      lines = max(lines, honours.plate(disputes, rulings, dispute).size)
    }

    height = 54 + lines * line_height
    found.push(Tier { first, plates, top, height })
    first += plates
    top += height
  }

  found
}

pub view Trophy(disputes: List<Dispute>, rulings: List<Ruling>) {
  plinth = tiers(disputes, rulings)

  <svg
    class="trophy inked"
    viewBox="-335 -345 670 {350 + plinth.sum(tier => tier.height)}"
    role="img"
    aria-label="The Quibbling Cup"
  >
    <Cup names_struck={honours.names_struck(rulings)}/>
    for dispute in honours.ornaments(rulings) {
      if disputes[dispute].origin is :incident(incident) { <Ornament incident={incident}/> }
    }
    for tier in plinth key tier.first {
      <Plinth tier={tier} disputes={disputes} rulings={rulings}/>
    }
  </svg>
}

view Plinth(tier: Tier, disputes: List<Dispute>, rulings: List<Ruling>) {
  width = tier.plates * plate_pitch + 16

  <g transform="translate({-width / 2} {tier.top})">
    <rect width={width} height={tier.height} fill="#5b3524"/>
    <rect x="-5" width={width + 10} height="8" rx="3" fill="#7b4b32"/>
    for place in 0..tier.plates {
      dispute = tier.first + place
      <g
        class="plate"
        data-dispute={dispute}
        transform="translate({8 + place * plate_pitch + plate_pitch / 2} 18)"
      >
        <Plate prize={disputes[dispute].prize} names={honours.plate(disputes, rulings, dispute)}/>
      </g>
    }
  </g>
}

view Plate(prize: Str, names: List<Engraving>) {
  <rect x="-59" width="118" height="46" rx="3" fill="#e6c56a"/>
  <text y="16" font-size="13.5" font-style="italic">{prize}</text>
  for line, name in names key line {
    // Later names are on strips that were screwed on in a hurry.
    tilt = if line == 0 { 0 } else if line % 2 == 0 { 2 } else { -3 }
    <g transform="translate(0 {32 + line * line_height}) rotate({tilt})">
      if line > 0 {
        <rect x="-57" y="-10" width="114" height="21" fill="#f5e3a4"/>
        <path d="M-52 0h.1M52 0h.1" stroke-width="3"/>
      }
      <text class="engraved" class.struck={name.is_struck} y="5" font-size="15" font-weight="bold">
        "{name.member.engraved}{if name.has_asterisk { "*" } else { "" }}"
      </text>
      if name.is_struck { <path d="M-46 2l92-5" stroke="#a3332b"/> }
    </g>
  }
}
