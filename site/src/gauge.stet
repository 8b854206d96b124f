// A column for each of the next critics: their view of the dress, over a ladder of the shades that
// they'd see at each speed of twirl.
import browser
import ./draw/brush { fresh_pen }
import ./draw/sketchbook
import ./game
import ./rules/forecast { Reading, rung_count }
import ./rules/sketch { Sketch }
import ./rules/space { spot }
import ./rules/verdict { is_pleased }
import ./star_row { StarRow }
import ./swatch { Swatch }

const window_size = spot(80.0, 80.0)

pub view Gauge() {
  // The needle runs from the middle of the bottom rung to the middle of the top one.
  needle = (0.5 + game.current.model.pose.spin * F64(rung_count - 1)) / F64(rung_count)

  <div class="heads">
    for glimpse in game.glimpses key glimpse.critic.name { <Head glimpse={glimpse}/> }
  </div>
  <div class="speeds">
    <small>"Full twirl"</small>
    <div class="ladder" aria-hidden="true">
      for index, rung in game.outlook.rungs key index {
        <div class="rung" class.bright={rung.pleases_all()}>
          for column, reading in rung.readings key column { <Bar reading={reading}/> }
        </div>
      }
      <div class="needle" style.bottom="{(needle * 100.0).round_to(1)}%"></div>
    </div>
    <small>"Still"</small>
  </div>
}

fn paint_view_of(canvas: HTMLCanvasElement, name: Text) {
  loop {
    pen = fresh_pen(canvas, window_size, 2.0) else return
    if game.glimpses.first_where(glimpse => glimpse.critic.name == name) is some(glimpse) {
      sketchbook.draw_glimpse(pen, glimpse, window_size / 2.0, window_size * 0.86)
    }

    _ = await Window.next_frame()
  }
}

view Head(glimpse: Sketch) {
  critic = glimpse.critic

  <div class="head" class.pleased={glimpse.is_pleased()}>
    <canvas
      role="img"
      aria-label="What {critic.name} would see"
      on.mount={await paint_view_of(element, critic.name)}
    ></canvas>
    <b>{critic.name}</b>
    <small><Swatch shade={critic.favorite}/>{critic.favorite.label}</small>
    <StarRow stars={glimpse.stars()}/>
  </div>
}

// A bar is as wide as the stars that it would earn, so the ladder can be read without its colors.
view Bar(reading: Reading) {
  <div class="bar" class.wide={is_pleased(reading.stars)}>
    if reading.shade is some(shade) {
      <Swatch shade={shade} style.width="{[8, 13, 20, 30, 66, 90][reading.stars]}%"/>
    }
  </div>
}
