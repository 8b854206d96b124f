// The panel beside a show that's under way.
import ./controls
import ./game
import ./gauge { Gauge }
import ./rules/model { ticks_per_second }

fn countdown() -> Text {
  [first, ..] = game.current.next_critics() else return "Take a bow"
  seconds = (first.moment() - game.current.tick).ceil_div(ticks_per_second)
  "Eyes up in {seconds}"
}

pub view Wings() {
  <aside class="panel" aria-label="Next to look">
    <h2 role="timer">{countdown()}</h2>
    <Gauge/>
    <p class="advice">{game.outlook.advice(game.glimpses)}</p>
    <TwirlButton/>
  </aside>
}

// Listening for moves makes it follow a finger that slides off, so that it always hears the
// release.
view TwirlButton() {
  <button
    class="primary twirl"
    autofocus
    aria-pressed={controls.is_twirling}
    on.pointerdown={if event.button == 0 { controls.press_button(event.id) }}
    on.pointermove={}
    on.pointerup={controls.release_button(event.id)}
    on.pointercancel={controls.release_button(event.id)}
    on.contextmenu={event.prevent_default()}
  >
    "Hold to twirl"
  </button>
}
