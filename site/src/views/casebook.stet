// Every ruling of every season, including those that have fallen.
import icons { Icon }
import ../art/knitting { Knitting }
import ../desk
import ../rulings { Ruling }
import ../wording
import ./parts { StampedScene }

pub view Casebook(on.look_up: Size) {
  rulings = desk.rulings
  in_force = rulings.count(ruling => ruling.is_in_force)

  <article class="casebook">
    <header>
      <div>
        <h2>"The Casebook"</h2>
        if rulings.is_empty() {
          <p>"The pages are blank. Sign your first ruling, and it will be pasted in here."</p>
        } else {
          <p>"{rulings.size.with_noun("ruling", "rulings")}, with {in_force} still in force."</p>
        }
      </div>
      if not rulings.is_empty() {
        <button on.click={Window.print()}><Icon name={icons.printer}/>"Print the casebook"</button>
      }
    </header>
    if not rulings.is_empty() {
      <Knitting annals={desk.annals} on.look_up={on.look_up(value)}/>
    }
    if not rulings.is_empty() {
      for number in 1..=desk.season.number() { <Chapter number={number}/> }
    }
  </article>
}

// A rehearing comes under the season that it was signed in, so the numbers run on.
view Chapter(number: Size) {
  (first, end) = desk.season.span(number)

  <section class="chapter">
    <h3>"The {wording.season(number)}"</h3>
    if first == end {
      <p>"Nothing has been signed yet."</p>
    } else {
      <ol start={first + 1}>
        for position in first..end {
          <Entry position={position} ruling={desk.rulings[position]}/>
        }
      </ol>
    }
  </section>
}

view Entry(position: Size, ruling: Ruling) {
  dispute = desk.disputes[ruling.dispute]

  <li id="entry-{position}" class="entry sheet" tabindex="-1" class.fallen={not ruling.is_in_force}>
    <div class="picture"><StampedScene dispute={dispute} verdict={ruling.precedent.verdict}/></div>
    <p class="kicker">"{dispute.bowler.title} v {dispute.opponent.title}"</p>
    <h4>{desk.annals.name(position)}</h4>
    <small>{dispute.story}</small>
    <p class="held">{wording.holding(ruling.precedent)}</p>
    for line in desk.annals.treatment(ruling) {
      <p class="treatment">{line}</p>
    }
    <p class="standing">{desk.annals.standing(position)}</p>
  </li>
}
