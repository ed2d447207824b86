import widgets/tabs
import ./desk
import ./views/announcement { Announcement }
import ./views/cabinet { Cabinet }
import ./views/casebook { Casebook }
import ./views/hearing { Hearing }

table Room  | label: Str {
  committee | "Committee room"
  casebook  | "Casebook"
  trophy    | "Trophy"
}

var room = Room.committee

view Page() {
  <div class="light" id="top">
    <header class="masthead">
      <hgroup>
        <h1>"Rulings of the Bowls Club"</h1>
        <p>"Nether Quibbling · Founded 1908"</p>
      </hgroup>
      <tabs.Tabs
        id="rooms"
        aria-label="Clubhouse"
        items={Room.all}
        selected={@room}
        on.select={@room = value}
      >
        view label(item) { {item.label} }
      </tabs.Tabs>
    </header>
    <main id="business" tabindex="-1">
      <tabs.Panel id="rooms">
        match @room {
          :committee => <Business/>
          :casebook => <Casebook/>
          :trophy => <Cabinet/>
        }
      </tabs.Panel>
    </main>
  </div>
}

view Business() {
  if desk.is_announcing and not desk.rulings.is_empty() {
    <Announcement position={desk.rulings.size - 1}/>
  } else if desk.season.next_dispute() is some(index) {
    <Hearing key={index} index={index}/>
  } else {
    <h2>"The season is over"</h2>
  }
}
