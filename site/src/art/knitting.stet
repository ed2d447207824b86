// The chart of what hangs on what. On screen it's one row that scrolls, whose knots can be chosen.
import widgets/list_keys
import ../annals { Annals }
import ./knots { Drawing, Knot }
import ./printed_rows { PrintedRows }
import ./threads { Row, Strand, Thread, places, spacing, threads_of, x_of }

// However wide the window, app.css keeps the chart to about this many pixels.
const widest_frame = 1100

// This is the scale of a chart that has to scroll, since it's shrunk no further than that.
fn in_pixels(units: Int) -> Int { units * 3 / 4 }

pub view Knitting(annals: Annals, on.look_up: Size) {
  var last_chosen: Size? = none

  // Another tab may have left a shorter book.
  live chosen = if @last_chosen is some(at) and at < annals.rulings.size { some(at) } else { none }

  // That ruling's number may be used again, for one that wasn't chosen.
  task forget_choice {
    run while @chosen != @last_chosen

    @last_chosen = none
  }

  // The latest ruling opens near the middle. Scrolling it into view would move the page as well.
  task show_latest {
    middle = min(Window.size().0, widest_frame) / 2
    await next_draw()
    Window.scroll("chart", max(in_pixels(x_of(annals.rulings.size - 1)) - middle, 0), 0)
  }

  all = threads_of(annals.rulings)
  length = places(annals)
  whole_chart = Row { first: 0, length, threads: all }

  <figure class="knitting sheet">
    <figcaption>
      <h3>"What hangs on what"</h3>
      for strand in Strand.all {
        <span class="key strand-{strand.name}">{strand.label}</span>
      }
    </figcaption>
    <div id="chart" class="scroller">
      <div style.min-width="{in_pixels(length * spacing)}px">
        <Drawing row={whole_chart} below={whole_chart.room_below()} chosen={@chosen}>
          for position in 0..annals.rulings.size {
            <Choice
              position={position}
              count={annals.rulings.size}
              name={annals.name(position)}
              chosen={@chosen}
              is_faded={is_faded(all, @chosen, position)}
              on.choose={@last_chosen = if @chosen == position { none } else { some(position) }}
            >
              <Knot position={position} annals={annals}/>
            </Choice>
          }
          for position in annals.rulings.size..length {
            <Knot position={position} annals={annals}/>
          }
        </Drawing>
      </div>
    </div>
    <p class="offer" aria-live="polite">
      if @chosen is some(position) {
        <button class="small" on.click={on.look_up(position)}>
          "Go to {annals.name(position)} in the casebook"
        </button>
      } else {
        <small>"Choose a knot to pick out its threads."</small>
      }
    </p>
    <PrintedRows annals={annals} all={all}/>
  </figure>
}

fn is_faded(all: [Thread], chosen: Size?, position: Size) -> Bool {
  knot = chosen else return false
  knot != position and not all.any(it => it.touches(knot) and it.touches(position))
}

// Makes a knot into a button. Once one is chosen, Tab goes from it to the offer, and the others are
// still reached by the arrows.
view Choice(
  position: Size,
  count: Size,
  name: Str,
  chosen: Size?,
  is_faded: Bool,
  children: view(),
  on.choose,
) {
  <g
    id="knot-{position}"
    class="choice"
    class.faded={is_faded}
    role="button"
    tabindex={if chosen is none or chosen == position { 0 } else { -1 }}
    aria-label={name}
    aria-pressed={chosen == position}
    on.click={on.choose()}
    on.keydown={
      if event.key == "Enter" or event.key == " " {
        on.choose()
      } else {
        move = list_keys.move_for(event.key, :row) else return
        next = list_keys.item_after(move, position, count, :stop, _ => true) else return
        Window.focus("knot-{next}")
        Window.scroll_into_view("knot-{next}")
      }
      event.prevent_default()
    }
  >
    <rect x={x_of(position) - 43} y="-23" width="86" height="65" rx="8"/>
    children()
  </g>
}
