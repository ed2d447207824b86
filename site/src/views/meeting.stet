// The end of a season, and the offer of another.
import ../art/knitting { Knitting }
import ../art/trophy { Trophy }
import ../desk
import ../reputation { leading_case, record }
import ../season { Bar }
import ../wording

pub view GeneralMeeting(on.read, on.look_up: Size) {
  number = desk.season.number()
  signed = desk.rulings[desk.season.span(number).0..]
  tally = record(signed)
  earned = reputation.earned(signed)
  bar = desk.season.bar()

  <article class="report">
    <div class="cabinet"><Trophy annals={desk.annals}/></div>
    <div class="story">
      <p class="kicker">"The {wording.season(number)} · Annual General Meeting · 9 October"</p>
      <p>
        "The green is closed, and every prize has an owner. The club thanks its Secretary, who will be remembered as"
      </p>
      <h2>{earned.title()}</h2>
      <p class="holding">{earned.tribute()}</p>
      <dl class="record sheet">
        <div><dt>"Rulings signed"</dt><dd>"{signed.size}"</dd></div>
        <div><dt>"Followed another"</dt><dd>"{tally.followed}"</dd></div>
        <div><dt>"Drew a distinction"</dt><dd>"{tally.distinguished}"</dd></div>
        <div><dt>"Were overturned"</dt><dd>"{tally.overturned}"</dd></div>
      </dl>
      if leading_case(desk.season.book) is some(position) { <LeadingCase position={position}/> }
      <p class="prospect">{prospect(bar)}</p>
      <div class="business">
        if bar is none {
          <button class="primary" on.click={desk.stand_again()}>"Stand for another season"</button>
        }
        <button class.primary={bar is not none} on.click={on.read()}>"Read the casebook"</button>
      </div>
    </div>
    <Knitting annals={desk.annals} on.look_up={on.look_up(value)}/>
  </article>
}

table prospect(bar: Bar?) -> Str {
  none                  => "The losers have been reading your rulings, and would like another go."
  some(:no_disputes)    => "Nobody has a dispute left to bring, so there won’t be another season."
  some(:served_in_full) => "The fifth season has ended, and no Secretary may serve a sixth."
  some(:unfinished)     => "There are still disputes to be heard."
}

view LeadingCase(position: Size) {
  ruling = desk.rulings.get(position) else return
  relying = desk.season.book.relying_on(position).size

  <div class="aside">
    <p>
      "{relying.with_noun("later result rests", "later results rest")} on {desk.annals.name(position)}, which is to be painted over the bar:"
    </p>
    <p class="speech">"“{wording.holding(ruling.precedent)}”"</p>
  </div>
}
