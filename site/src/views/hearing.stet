// The dispute that's on the table.
import ../art/scene { Scene }
import ../desk
import ../disputes { disputes }
import ../facts { Verdict }
import ../rulings { hearings }
import ../wording
import ./minute { Minute }
import ./side { Side }

pub view Hearing(index: Size) {
  var replays = 0

  dispute = disputes[index]
  last_hearing = hearings(desk.rulings, index).last()

  <article class="hearing">
    <div class="report">
      <div class="framed">
        <Scene key={@replays} dispute={dispute} verdict={desk.draft?.verdict} is_rolling={true}/>
        <button class="replay small" on.click={@replays += 1}>"Bowl it again"</button>
      </div>
      <div class="story">
        <p class="kicker">"Dispute {index + 1} of {disputes.size} · {dispute.date}"</p>
        <h2>{dispute.title}</h2>
        <p>{dispute.story}</p>
        <p class="question">"The {dispute.prize} hangs on it. Does the bowl count?"</p>
        if last_hearing is some(position) {
          <p class="aside">
            <strong>"Back on the table. "</strong>
            "This was {wording.result(desk.rulings[position])}. {wording.standing(desk.rulings, position)}"
          </p>
        } else if desk.rulings.size == 1 {
          <p class="aside">
            "A ruling binds when a new case has all its deciding facts and no new opposing ones. Whatever is cited against you needs an answer."
          </p>
        } else if desk.rulings.is_empty() {
          <p class="aside">
            "You are the Secretary. Rule as you please, and mark which facts mattered. The members will be writing it down."
          </p>
        }
      </div>
    </div>
    <div class="sides">
      for side in Verdict.all { <Side dispute={dispute} side={side}/> }
    </div>
    if desk.draft is some(draft) { <Minute index={index} draft={draft}/> }
  </article>
}
