// The ruling as it's being drafted, and the button that signs it.
import icons { Icon }
import ../argument { Decision }
import ../book { Objection }
import ../desk
import ../disputes { Dispute, disputes }
import ../precedent { Precedent }
import ../rulings { Ruling }
import ../wording

pub view Minute(index: Size, draft: Decision) {
  facts = disputes[index].facts
  objection = desk.season.book.objection(facts, draft)
  precedent = draft.as_precedent(facts)

  <footer class="minute">
    <div role="status">
      <p class="wording">
        if precedent.is_reasoned() {
          {wording.holding(precedent)}
        } else {
          "{draft.verdict.wording} because…"
        }
      </p>
      <p class="advice">
        if objection is some(problem) {
          <span>{advice(problem, desk.rulings)}</span>
          <button class="link" on.click={go_to(problem)}>"Show me"</button>
        } else {
          {reach(precedent, desk.season.still_to_come(index))}
        }
      </p>
    </div>
    <button class="sign" disabled={objection is not none} on.click={desk.sign()}>
      <Icon name={icons.feather}/>"Sign the ruling"
    </button>
  </footer>
}

fn go_to(objection: Objection) {
  id: Text = if objection is :unanswered(position) { "citation-{position}" } else { "marks" }
  Window.focus(id)
  Window.scroll_into_view(id)
}

fn advice(objection: Objection, rulings: [Ruling]) -> Text {
  match objection {
    :no_reason => "Mark at least one fact. The fewer you mark, the further the ruling can reach."
    :repeated => "The draft names the same fact or ruling twice."
    :unanswered(position) => "You have yet to answer {wording.name(rulings, position)}."
    :not_cited(position) => "Nobody has cited {wording.number(position)} against you."
  }
}

fn reach(precedent: Precedent, to_come: [Dispute]) -> Text {
  if to_come.is_empty() { return "There are no new disputes left for this to bind." }
  bound = to_come.count(dispute => precedent.binds(dispute.facts))
  "As worded, this binds {bound} of the {to_come.size.with_noun("new dispute", "new disputes")} still to come."
}
