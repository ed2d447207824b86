// The ruling as it's being drafted, and the button that signs it.
import icons { Icon }
import ../argument { Decision }
import ../book { Objection }
import ../desk
import ../reach { Reach, Tally, reach_of }
import ../wording

pub view Minute(index: Size, draft: Decision) {
  facts = desk.disputes[index].facts
  objection = desk.season.book.objection(facts, draft)
  precedent = draft.as_precedent(facts)

  <footer class="minute">
    <div role="status">
      <p class="wording">
        if precedent.is_reasoned() {
          {wording.holding(precedent)}
        } else {
          "{draft.verdict.wording} because…"
        }
      </p>
      <p class="advice">
        if objection is some(problem) {
          <span>{advice(problem)}</span>
          <button class="link" on.click={go_to(problem)}>"Show me"</button>
        } else if reach_of(desk.season, draft) is some(reach) {
          {describe(reach)}
        }
      </p>
    </div>
    <button class="sign" disabled={objection is not none} on.click={desk.sign()}>
      <Icon name={icons.feather}/>"Sign the ruling"
    </button>
  </footer>
}

fn go_to(objection: Objection) {
  id: Text = if objection is :unanswered(position) { "citation-{position}" } else { "marks" }
  Window.focus(id)
  Window.scroll_into_view(id)
}

fn advice(objection: Objection) -> Text {
  match objection {
    :no_reason => "Mark at least one fact. The fewer you mark, the further the ruling can reach."
    :repeated => "The draft names the same fact or ruling twice."
    :unanswered(position) => "You have yet to answer {desk.annals.name(position)}."
    :not_cited(position) => "Nobody has cited {wording.number(position)} against you."
  }
}

fn describe(reach: Reach) -> Text {
  new = share(reach.new, "new dispute", "new disputes")
  rehearings = share(reach.rehearings, "rehearing", "rehearings")
  match (reach.new.waiting.is_empty(), reach.rehearings.waiting.is_empty()) {
    (true, true) => "There are no new disputes left for this to bind."
    (true, false) => "As worded, this binds {rehearings} still to come."
    (false, true) => "As worded, this binds {new} still to come."
    (false, false) => "As worded, this binds {new} still to come, and {rehearings}."
  }
}

fn share(tally: Tally, one: Str, many: Str) -> Text {
  "{tally.bound.size} of the {tally.waiting.size.with_noun(one, many)}"
}
