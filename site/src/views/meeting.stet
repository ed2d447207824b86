// The end of the season.
import ../art/knitting { Knitting }
import ../art/trophy { Trophy }
import ../desk
import ../reputation { leading_case, record }
import ../wording

pub view GeneralMeeting(on.read) {
  tally = record(desk.rulings)
  earned = reputation.earned(desk.rulings)

  <article class="report">
    <div class="cabinet"><Trophy disputes={desk.disputes} rulings={desk.rulings}/></div>
    <div class="story">
      <p class="kicker">"Annual General Meeting · 9 October"</p>
      <p>
        "The green is closed, and every prize has an owner. The club thanks its Secretary, who will be remembered as"
      </p>
      <h2>{earned.title()}</h2>
      <p class="holding">{earned.tribute()}</p>
      <dl class="record sheet">
        <div><dt>"Rulings signed"</dt><dd>"{desk.rulings.size}"</dd></div>
        <div><dt>"Followed another"</dt><dd>"{tally.followed}"</dd></div>
        <div><dt>"Drew a distinction"</dt><dd>"{tally.distinguished}"</dd></div>
        <div><dt>"Were overturned"</dt><dd>"{tally.overturned}"</dd></div>
      </dl>
      if leading_case(desk.season.book) is some(position) { <LeadingCase position={position}/> }
      <button class="primary" on.click={on.read()}>"Read the casebook"</button>
    </div>
    <Knitting disputes={desk.disputes} rulings={desk.rulings}/>
  </article>
}

view LeadingCase(position: Size) {
  ruling = desk.rulings.get(position) else return
  relying = desk.season.book.relying_on(position).size

  <div class="aside">
    <p>
      "{relying.with_noun("later result rests", "later results rest")} on {wording.name(desk.disputes, desk.rulings, position)}, which is to be painted over the bar:"
    </p>
    <p class="speech">"“{wording.holding(ruling.precedent)}”"</p>
  </div>
}
