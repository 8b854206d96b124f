// The page's frame, and the keys that work anywhere in it.
import icons { Icon }
import widgets/dialog
import ./arranging { Arranging }
import ./band
import ./controls
import ./editing
import ./gallery { Gallery }
import ./game
import ./lobby { Lobby }
import ./rules/review
import ./theater { Theater }
import ./typing
import ./wings { Wings }

fn key_down(event: KeyEvent) {
  if event.ctrl or event.meta or event.alt { return }
  typing.key_down()
  if game.phase == :playing and event.key == "Escape" and not event.repeat {
    event.prevent_default()
    game.pause()
  } else if game.phase == :playing and controls.is_control(event.code) {
    event.prevent_default()
    controls.press(event.code)
  } else if game.phase == :gallery and event.repeat and controls.is_pressed(event.code) {
    // A key that's still held as the show ends mustn't scroll the sketches away.
    event.prevent_default()
  }
}

fn key_up(event: KeyEvent) {
  // Some browsers press the focused button when Space comes up.
  if game.phase == :playing and event.code == "Space" { event.prevent_default() }
  controls.release(event.code)
}

fn advice() -> Text {
  if editing.is_open {
    return "Drag anything on the stage, or choose it and use the arrow keys."
  }

  game.choice.advice()
}

view Page() {
  <main
    class="house dark"
    on.keydown={key_down(event)}
    on.keyup={key_up(event)}
    on.mousedown={typing.mouse_down()}
    on.mouseup={typing.mouse_up()}
  >
    <header>
      <h1>"A Dress for Every Seat"</h1>
      if game.phase is :playing | :paused {
        <p class="tally">"★ {game.current.stars()} of {game.current.salon.most_stars()}"</p>
        <button class="ghost icon" aria-label="Pause" on.click={game.pause()}>
          <Icon name={icons.pause}/>
        </button>
      }
      <button
        class="ghost icon"
        aria-label="Music"
        aria-pressed={band.is_on}
        on.click={band.toggle()}
      >
        <Icon name={if band.is_on { icons.volume_2 } else { icons.volume_x }}/>
      </button>
    </header>
    if game.phase == :gallery {
      <Gallery/>
    } else {
      <div class="floor">
        <Theater/>
        if editing.is_open {
          <Arranging/>
        } else if game.phase == :lobby {
          <Lobby/>
        } else {
          <Wings/>
        }
        <p class="murmur" role="status">{review.murmur(game.current) else advice()}</p>
      </div>
    }
    if game.phase == :paused { <Interval/> }
    <dialog.ConfirmDialog/>
  </main>
}

// An Escape or a Space that's still held as this opens mustn't close it again.
view Interval() {
  <dialog.Dialog
    class="interval"
    aria-label="Paused"
    on.close={game.resume()}
    on.keydown={if event.repeat and event.key != "Tab" { event.prevent_default() }}
  >
    <h2>"The band is waiting"</h2>
    <button class="primary" autofocus on.click={game.resume()}>"Carry on"</button>
    <button on.click={game.begin()}>"Start over"</button>
    <button class="ghost" on.click={game.visit(game.choice)}>"Leave the show"</button>
  </dialog.Dialog>
}
