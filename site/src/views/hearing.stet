// The dispute that's on the table.
import ../argument { citations }
import ../art/scene { Scene }
import ../challenges { Challenge }
import ../desk
import ../disputes { Dispute }
import ../drafts
import ../facts { Verdict }
import ../rulings { hearings }
import ../wording
import ./minute { Minute }
import ./side { Side }

pub view Hearing(index: Size) {
  var replays = 0

  dispute = desk.disputes[index]

  <article class="hearing">
    <div class="report">
      <div class="framed">
        <Scene
          key={@replays}
          dispute={dispute}
          verdict={drafts.on_show?.verdict}
          is_rolling={true}
        />
        <button class="replay small" on.click={@replays += 1}>"Bowl it again"</button>
      </div>
      <div class="story">
        <p class="kicker">
          "The {wording.season(desk.season.number())} · {place(index)} · {dispute.date}"
        </p>
        <h2>{dispute.title}</h2>
        if dispute.origin is :challenge(challenge) { <Aim challenge={challenge}/> }
        <p>{dispute.story}</p>
        <p class="question">"The {dispute.prize} hangs on it. Does the bowl count?"</p>
        if not desk.rulings.is_empty() {
          <p class="position">{state_of_the_law(dispute)}</p>
        }
        <Aside index={index}/>
      </div>
    </div>
    <div class="sides">
      for side in Verdict.all { <Side dispute={dispute} side={side}/> }
    </div>
    if drafts.on_show is some(draft) { <Minute index={index} draft={draft}/> }
  </article>
}

// Where a dispute comes in its season.
fn place(index: Size) -> Text {
  season = desk.disputes[index].season
  if season < desk.season.number() { return "Rehearing from the {wording.season(season)}" }
  (first, end) = desk.annals.dispute_span(season)
  "Dispute {index - first + 1} of {end - first}"
}

view Aim(challenge: Challenge) {
  target = desk.rulings.get(challenge.target) else return
  name = desk.annals.name(challenge.target)

  <p class="aim">
    <strong>"{challenge.member.title} brings a {challenge.kind().label}, aimed at {name}. "</strong>
    if not target.is_in_force {
      "{wording.number(challenge.target)} has since fallen, but the dispute is still heard."
    } else if challenge.extra is some(extra) {
      "It has the facts in that ruling’s wording, and one more: {extra.clause}."
    } else {
      "It has just the facts in that ruling’s wording, with the sides swapped."
    }
  </p>
}

fn state_of_the_law(dispute: Dispute) -> Text {
  rulings = desk.rulings
  cited = Verdict.all.flat_map(side => citations(rulings, dispute.facts, side))
  binding = cited.filter(position => rulings[position].precedent.binds(dispute.facts))
  if binding.first() is some(position) {
    member = dispute.member_for(rulings[position].precedent.verdict)
    return "You are bound by {desk.annals.names(binding)} to find for {member.title}, who knows it."
  }

  if cited.is_empty() {
    return "Nobody can find anything in the casebook. You have a free hand."
  }

  "Nothing binds you, but {cited.size.with_noun("ruling is", "rulings are")} being waved about."
}

// Says why a dispute has come back, or else teaches the game over the first two.
view Aside(index: Size) {
  if hearings(desk.rulings, index).last() is some(position) {
    <p class="aside">
      <strong>"Back on the table. "</strong>
      "This was {desk.annals.result(desk.rulings[position])}. {desk.annals.standing(position)}"
    </p>
  } else if index == 0 {
    <p class="aside">
      "You are the Secretary, and the bowl nearest the little white jack wins. Rule as you please, "
      "and mark which facts mattered. The members will be writing it down."
    </p>
  } else if index == 1 {
    <p class="aside">
      "A ruling binds when a new case has all its deciding facts and no new opposing ones. "
      "Follow it, point to a real difference, or overturn it."
    </p>
  }
}
