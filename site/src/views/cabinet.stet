// The trophy in its cabinet, beside the honours board.
import ../art/people { Mood, Portrait }
import ../art/trophy { Trophy }
import ../desk
import ../honours
import ../members { Member }
import ../wording

pub view Cabinet() {
  struck = honours.names_struck(desk.rulings)

  <article class="report">
    <div class="cabinet"><Trophy annals={desk.annals}/></div>
    <div class="story">
      <h2>"The Quibbling Cup"</h2>
      <p>
        "The club can afford one trophy, so everybody goes on it. Whatever helped a bowl to count "
        "is soldered on, and an asterisk marks a win on a fine distinction."
      </p>
      <p class="aside">
        "The engraver has cut {desk.rulings.size.with_noun("name", "names")} and struck out {struck}."
      </p>
      <ul class="honours">
        for member in Member.all { <Honours member={member}/> }
      </ul>
    </div>
  </article>
}

view Honours(member: Member) {
  prizes = honours.prizes(desk.annals, member)
  has_lost = desk.rulings.any(ruling => ruling.is_in_force and desk.annals.loser(ruling) == member)
  mood = if not prizes.is_empty() {
    Mood.pleased
  } else if has_lost {
    Mood.cross
  } else {
    Mood.waiting
  }

  <li>
    <Portrait member={member} mood={mood}/>
    <div>
      <strong>{member.title}</strong>
      <p>
        if prizes.is_empty() { "Nothing" } else { {wording.listed(prizes)} }
      </p>
    </div>
  </li>
}
