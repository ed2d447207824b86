// A ruling that has just been signed, as it's read out to the club.
import icons { Icon }
import ../art/knitting { Knitting }
import ../art/people { Mood }
import ../desk
import ../remarks
import ../wording
import ./parts { Remark, StampedScene }

pub view Announcement(position: Size, on.look_up: Size) {
  ruling = desk.rulings.get(position) else return
  dispute = desk.disputes[ruling.dispute]
  winner = desk.annals.winner(ruling)
  loser = desk.annals.loser(ruling)
  previous = copy desk.rulings[..position].last_where(it => it.dispute == ruling.dispute)
  verb = if previous.map(it => desk.annals.winner(it)) == winner { "keeps" } else { "takes" }

  <article class="report announcement">
    <StampedScene dispute={dispute} verdict={ruling.precedent.verdict}/>
    <div class="story">
      <p class="kicker">"Ruling {wording.number(position)} · {dispute.title}"</p>
      <h2>"{winner.title} {verb} the {dispute.prize}"</h2>
      <p class="holding">{wording.holding(ruling.precedent)}</p>
      for line in desk.annals.treatment(ruling) {
        <p class="treatment">{line}</p>
      }
      <Remark
        member={winner}
        mood={Mood.pleased}
        words={remarks.on_winning(winner, ruling.precedent.verdict)}
      />
      <Remark
        member={loser}
        mood={Mood.cross}
        words={remarks.on_losing(loser, ruling.precedent.verdict)}
      />
      <button class="primary" on.click={desk.move_on()}>
        "Next business"<Icon name={icons.arrow_right}/>
      </button>
    </div>
    <Knitting annals={desk.annals} on.look_up={on.look_up(value)}/>
  </article>
}
