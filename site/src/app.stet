import ./desk
import ./views/announcement { Announcement }
import ./views/hearing { Hearing }

view Page() {
  <div class="light" id="top">
    <header class="masthead">
      <hgroup>
        <h1>"Rulings of the Bowls Club"</h1>
        <p>"Nether Quibbling · Founded 1908"</p>
      </hgroup>
    </header>
    <main id="business" tabindex="-1"><Business/></main>
  </div>
}

view Business() {
  if desk.is_announcing and not desk.rulings.is_empty() {
    <Announcement position={desk.rulings.size - 1}/>
  } else if desk.season.next_dispute() is some(index) {
    <Hearing key={index} index={index}/>
  } else {
    <h2>"The season is over"</h2>
  }
}
