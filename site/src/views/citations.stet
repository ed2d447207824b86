// The rulings that one member cites, and the ways to answer each.
import ../argument { Answer, citations }
import ../art/scene { Scene }
import ../desk
import ../disputes { Dispute }
import ../drafts
import ../facts { Fact, Verdict }
import ../remarks
import ../rulings { Ruling }
import ../wording
import ./difference { DifferenceDialog }
import ./overturn { OverturnDialog }

pub view Citations(dispute: Dispute, side: Verdict) {
  rulings = desk.rulings
  cited = citations(rulings, dispute.facts, side)
    .sorted_by(position => Int(rulings[position].precedent.force(dispute.facts)))
  strongest = cited.first() else return

  <p class="speech opening">"“{opening(dispute, rulings[strongest])}”"</p>
  for position in cited { <Citation dispute={dispute} position={position}/> }
}

fn opening(dispute: Dispute, cited: Ruling) -> Text {
  member = dispute.member_for(cited.precedent.verdict)
  earlier = desk.disputes[cited.dispute]
  if earlier.member_for(cited.precedent.verdict.opposite()) == member {
    return remarks.on_citing_own_defeat(earlier.title)
  }

  remarks.on_citing(member, cited.precedent.force(dispute.facts))
}

view Citation(dispute: Dispute, position: Size) {
  var is_comparing = false
  var is_overturning = false

  cited = desk.rulings.get(position) else return
  number = wording.number(position)
  force = cited.precedent.force(dispute.facts)
  answer = drafts.on_show.map(draft => desk.season.book.answer(dispute.facts, draft, position))
  is_open = answer is none or answer is some(:unanswered)

  <div
    id="citation-{position}"
    class="citation"
    class.unanswered={answer is some(:unanswered)}
    tabindex="-1"
  >
    <div class="framed" aria-hidden="true"><Scene dispute={desk.disputes[cited.dispute]}/></div>
    <div class="words">
      <header>
        <h4>{desk.annals.name(position)}</h4>
        <span class="force force-{force.name}">{force.label}</span>
      </header>
      <p>{wording.holding(cited.precedent)}</p>
    </div>
    <div class="answers">
      if answer is some(given) {
        <strong class="answer">{describe(given, dispute.facts)}</strong>
      }
      if force != :stretched and (is_open or answer is some(:not_needed)) {
        <button
          class="small"
          aria-label="Follow {number}"
          on.click={drafts.follow(cited.precedent)}
        >
          "Follow"
        </button>
      }
      if is_open {
        <button
          class="small"
          aria-label="Point to a difference from {number}"
          on.click={@is_comparing = true}
        >
          "Point to a difference"
        </button>
      }
      if is_open or answer is some(:distinguished(_)) {
        <button class="small" aria-label="Overturn {number}" on.click={@is_overturning = true}>
          "Overturn"
        </button>
      }
      if answer is some(:overturned) {
        <button class="small" on.click={drafts.let_stand(position)}>"Let {number} stand"</button>
      }
    </div>
    if @is_overturning {
      <OverturnDialog position={position} on.close={@is_overturning = false}/>
    }
    if @is_comparing {
      <DifferenceDialog dispute={dispute} cited={cited} on.close={@is_comparing = false}/>
    }
  </div>
}

fn describe(answer: Answer, facts: [Fact]) -> Text {
  match answer {
    :followed => "Followed."
    :not_needed => "Not relied on."
    :overturned => "Overturned when you sign."
    :falls_with(position) => "Reopened with {wording.number(position)}, on which it relied."
    :distinguished(fact) => "Distinguished: {wording.difference(fact, facts)}."
    :unanswered => "Your answer?"
  }
}
