// What overturning a ruling would cost, shown before the Secretary commits to it.
import widgets/dialog { Dialog }
import ../art/people { Mood, Portrait }
import ../desk
import ../drafts
import ../precedent { Precedent }

pub view OverturnDialog(position: Size, on.close) {
  fn accept(cited: Precedent) {
    drafts.overturn(cited, position)
    on.close()
  }

  ruling = desk.rulings.get(position) else return
  reopened = desk.season.book.relying_on(position)

  <Dialog aria-label="Overturn a ruling" on.close={on.close()}>
    // The focus would otherwise start on a button, and scroll past the list to get there.
    <h2 tabindex="-1" autofocus>"Overturn {desk.annals.name(position)}?"</h2>
    <p>
      "Once you sign, nobody can cite it again, and {desk.annals.result(ruling)} goes back on the table."
    </p>
    if reopened.is_empty() {
      <h3>"No later result relies on it."</h3>
    } else {
      <h3>
        "{reopened.size.with_noun("later result", "later results")} relied on it, and will be reopened too:"
      </h3>
      <ul class="reopened">
        for later in reopened {
          <Casualty position={later} falling={reopened + [position]}/>
        }
      </ul>
    }
    <footer>
      <button on.click={on.close()}>"Never mind"</button>
      <button class="danger" on.click={accept(ruling.precedent)}>"Overturn it"</button>
    </footer>
  </Dialog>
}

view Casualty(position: Size, falling: List<Size>) {
  ruling = desk.rulings.get(position) else return
  supports = ruling.followed.filter(earlier => falling.has(earlier))

  <li>
    <Portrait member={desk.annals.winner(ruling)} mood={Mood.cross}/>
    <div>
      <strong>{desk.annals.result(ruling)}</strong>
      <p>"{desk.annals.name(position)} followed {desk.annals.names(supports)}."</p>
    </div>
  </li>
}
