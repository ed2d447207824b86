// One member's side of a dispute.
import ../art/people { Portrait }
import ../art/scene { mood_of }
import ../desk
import ../disputes { Dispute }
import ../drafts
import ../facts { Fact, Verdict }
import ../remarks
import ../wording
import ./citations { Citations }
import ./fact_label { FactLabel }

pub view Side(dispute: Dispute, side: Verdict) {
  fn choose() {
    drafts.choose(side)

    // The draft comes up at the bottom of the window, where it could cover the facts to mark.
    Window.scroll_into_view("marks")
  }

  member = dispute.member_for(side)
  is_chosen = drafts.on_show?.verdict == side

  <section class="party sheet for-{side.name}" class.chosen={is_chosen} aria-label={member.title}>
    <header>
      <Portrait member={member} mood={mood_of(side, drafts.on_show?.verdict)}/>
      <div><h3>{member.title}</h3><small>{member.known_as}</small></div>
      <button class="verdict" aria-pressed={is_chosen} on.click={choose()}>{side.wording}</button>
    </header>
    <p class="speech">"“{speech(dispute, side)}”"</p>
    if drafts.on_show is some(draft) and is_chosen {
      <Marks facts={dispute.facts_for(side)} marked={draft.deciding}/>
    } else {
      <ul class="facts">
        for fact in dispute.facts_for(side) { <li><FactLabel fact={fact}/></li> }
      </ul>
    }
    <Citations dispute={dispute} side={side}/>
  </section>
}

// In a later dispute, a member goes on to have their say about the ruling that it's aimed at.
fn speech(dispute: Dispute, side: Verdict) -> Text {
  (member, plea) = (dispute.member_for(side), dispute.speech_for(side))
  :challenge(challenge) = dispute.origin else return plea
  has_brought_it = member == challenge.member
  if not desk.rulings[challenge.target].is_in_force {
    return if has_brought_it { "{plea} {remarks.on_losing_target(member)}" } else { plea }
  }

  reasons = wording.listed(dispute.facts_for(side).map(fact => "{fact.clause}"))
  argument: Text = match (challenge.extra, has_brought_it) {
    (none, true) => remarks.on_bringing_try_on(member, reasons)
    (none, false) => remarks.on_facing_try_on(member)
    (some(extra), true) => remarks.on_bringing_loophole(member, extra.clause)
    (some(extra), false) => remarks.on_facing_loophole(member, extra.clause)
  }

  "{plea} {argument}"
}

view Marks(facts: List<Fact>, marked: List<Fact>) {
  <fieldset id="marks" class="facts" tabindex="-1">
    <legend>"Which facts mattered?"</legend>
    for fact in facts {
      <label>
        <input type="checkbox" checked={marked.has(fact)} on.change={drafts.mark(fact, checked)}/>
        <FactLabel fact={fact}/>
      </label>
    }
  </fieldset>
}
