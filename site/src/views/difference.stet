// Two cases side by side, for the Secretary to spot the difference.
import widgets/dialog { Dialog }
import ../art/people { Mood }
import ../art/scene { Scene }
import ../desk
import ../disputes { Dispute }
import ../drafts
import ../facts { Fact }
import ../precedent { Comparison }
import ../remarks
import ../rulings { Ruling }
import ./fact_label { FactLabel }
import ./parts { Remark }

pub view DifferenceDialog(dispute: Dispute, cited: Ruling, on.close) {
  var last_try: Comparison? = none

  fn point_at(fact: Fact) {
    comparison = cited.precedent.compare(dispute.facts, fact)
    @last_try = comparison
    if comparison.is_real {
      drafts.distinguish(cited.precedent, fact)
      on.close()
    }
  }

  member = dispute.member_for(cited.precedent.verdict)
  rival = dispute.member_for(cited.precedent.verdict.opposite())

  <Dialog class="comparison" aria-label="Point to a difference" on.close={on.close()}>
    <h2 tabindex="-1" autofocus>"What’s different?"</h2>
    <p>
      "To find for {rival.title}, point to a fact that decided the old case and is missing now, "
      "or to a new fact on {rival.title}’s side."
      if cited.precedent.binds(dispute.facts) {
        <strong>" This ruling binds, so there isn’t one. You are welcome to try."</strong>
      }
    </p>
    <div class="cases">
      <Exhibit
        when="Then"
        dispute={desk.disputes[cited.dispute]}
        deciding={cited.precedent.deciding}
        on.point={point_at(value)}
      />
      <Exhibit when="Now" dispute={dispute} deciding={[]} on.point={point_at(value)}/>
    </div>
    <div class="reply">
      <div role="status">
        if @last_try is some(comparison) {
          <Remark member={member} mood={Mood.pleased} words={remarks.on_being_shown(comparison)}/>
        } else {
          <Remark member={member} mood={Mood.waiting} words="Take your time."/>
        }
      </div>
      <button on.click={on.close()}>"Never mind"</button>
    </div>
  </Dialog>
}

view Exhibit(when: Str, dispute: Dispute, deciding: List<Fact>, on.point: Fact) {
  <div class="case">
    <h3>"{when}: {dispute.title}"</h3>
    <div class="framed"><Scene dispute={dispute}/></div>
    for fact in dispute.facts {
      <button class.decided={deciding.has(fact)} on.click={on.point(fact)}>
        <span class="sr-only">"{when}: "</span>
        <FactLabel fact={fact}/>
        if deciding.has(fact) { <small>" decided it"</small> }
      </button>
    }
  </div>
}
