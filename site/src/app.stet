import widgets/dialog
import widgets/tabs
import ./desk
import ./refusals { refuse }
import ./scrolling { go_to_top }
import ./views/announcement { Announcement }
import ./views/cabinet { Cabinet }
import ./views/casebook { Casebook }
import ./views/hearing { Hearing }
import ./views/meeting { GeneralMeeting }
import ./wording

// Neither a season nor a ruling is thrown away without asking, and nothing else writes over them
// but signing and standing again.
claim before desk.pulp(_) { dialog.confirm returned true }
claim before desk.take_back(_) { dialog.confirm returned true }
claim never uses Storage.set except [desk.sign, desk.take_back, desk.stand_again, desk.pulp]

// No change goes ahead until the game has been found to be the one that the Secretary saw.
claim before desk.show_and_save(_) { desk.is_on_show returned true }

table Room  | label: Str {
  committee | "Committee room"
  casebook  | "Casebook"
  trophy    | "Trophy"
}

var room = Room.committee

fn enter(next: Room) {
  @room = next
  go_to_top()
}

fn look_up(position: Size) {
  @room = :casebook
  Window.focus("entry-{position}")
  Window.scroll_to("entry-{position}")
}

action offer_to_take_back() {
  skip if running

  seen = copy desk.season
  position = desk.rulings.size - 1
  if not seen.can_take_back() {
    refuse(:take_back(position), :season_opened)
    return
  }

  holding = wording.holding(desk.rulings[position].precedent)
  if await dialog.confirm(
    "Take back {desk.annals.name(position)}?",
    detail: "“{holding}” It will go from the casebook, and come back as a draft in place of any other.",
    accept: "Take it back",
    is_destructive: true,
  ) {
    if desk.take_back(seen) { enter(:committee) }
  }
}

action offer_to_pulp() {
  skip if running

  seen = copy desk.season
  detail = "Every season’s rulings will go, and the trophy will be polished blank."
  if await dialog.confirm(
    "Pulp the casebook?",
    detail: detail,
    accept: "Pulp it",
    is_destructive: true,
  ) {
    if desk.pulp(seen) { enter(:committee) }
  }
}

view Page() {
  <div class="light" id="top">
    <header class="masthead">
      <hgroup>
        <h1>"Rulings of the Bowls Club"</h1>
        <p>"Nether Quibbling · Founded 1908"</p>
      </hgroup>
      <tabs.Tabs
        id="rooms"
        aria-label="Clubhouse"
        items={Room.all}
        selected={@room}
        on.select={@room = value}
      >
        view label(item) { {item.label} }
      </tabs.Tabs>
    </header>
    <main id="business" tabindex="-1">
      if not desk.game.is_saved() {
        <p class="aside notice" role="alert">
          <strong>"This game isn’t saved. "</strong>
          "The browser’s storage is full or blocked, so a reload would lose your latest changes. "
          "Once there’s room, your next change will save everything."
        </p>
      }
      if desk.game.has_dropped {
        <p class="aside notice dropped" role="alert">
          "This tab’s unsaved changes were dropped, since another tab saved first."
        </p>
      }
      if desk.game.save.is_unreadable {
        <p class="aside" role="alert">
          "Your saved season couldn’t be read, and has been set aside."
        </p>
      }
      if refusals.latest is some(refusal) {
        <p class="aside notice" role="alert">{refusal.explanation()}</p>
      }
      <tabs.Panel id="rooms">
        match @room {
          :committee => <Business/>
          :casebook => <Casebook on.look_up={look_up(value)}/>
          :trophy => <Cabinet/>
        }
      </tabs.Panel>
    </main>
    if not desk.rulings.is_empty() {
      <footer>
        <button class="link take-back" on.click={offer_to_take_back()}>
          "Take back {wording.number(desk.rulings.size - 1)}"
        </button>
        <button class="link pulp" on.click={offer_to_pulp()}>"Pulp the casebook"</button>
      </footer>
    }
    <dialog.ConfirmDialog/>
  </div>
}

view Business() {
  if desk.is_announcing and not desk.rulings.is_empty() {
    <Announcement position={desk.rulings.size - 1} on.look_up={look_up(value)}/>
  } else if desk.season.next_dispute() is some(index) {
    <Hearing key={index} index={index}/>
  } else {
    <GeneralMeeting on.read={enter(:casebook)} on.look_up={look_up(value)}/>
  }
}
