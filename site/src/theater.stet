// The picture of the salon. The room has a canvas of its own, since it seldom needs repainting.
import browser
import ./controls
import ./draw/brush { Brush, fresh_pen }
import ./draw/room
import ./draw/stage
import ./game
import ./rules/space { spot }

// Enough pixels for a picture that's as wide as the window.
fn density() -> F64 {
  (F64(Window.size().0) * window.device_pixel_ratio / stage.size.x).clamp(1.0, 2.0)
}

fn paint_room(canvas: HTMLCanvasElement) {
  loop {
    pen = fresh_pen(canvas, stage.size, density()) else return
    room.draw_room(Brush { pen, camera: stage.balcony }, game.venue)
    await Window.wait_for(["resize"])
  }
}

fn paint_stage(canvas: HTMLCanvasElement) {
  loop {
    pen = fresh_pen(canvas, stage.size, density()) else return
    if game.phase == :lobby {
      stage.draw_rehearsal(pen, game.current.salon, game.rehearsal, game.glimpses)
    } else {
      stage.draw_show(pen, game.current, game.glimpses, controls.goal)
    }

    _ = await Window.next_frame()
  }
}

fn lead_to(event: PointerEvent) {
  pixel = spot(event.x, event.y) * (stage.size.x / event.width)
  if game.phase == :playing { controls.point_at(stage.balcony.floor_at(pixel)) }
}

pub view Theater() {
  // She follows one pointer for as long as it's down.
  var leader: Int? = none

  <div class="theater" class.playing={game.phase == :playing}>
    <canvas key={game.venue} aria-hidden="true" on.mount={await paint_room(element)}></canvas>
    <canvas
      role="img"
      aria-label="The salon"
      on.mount={await paint_stage(element)}
      on.pointerdown={
        if event.button != 0 { return }
        @leader = event.id
        lead_to(event)
      }
      on.pointermove={if @leader == event.id { lead_to(event) }}
      on.pointerup={if @leader == event.id { @leader = none }}
      on.pointercancel={if @leader == event.id { @leader = none }}
    ></canvas>
  </div>
}
