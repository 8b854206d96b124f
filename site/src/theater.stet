// The picture of the salon. The room has a canvas of its own, since it seldom needs repainting.
import browser
import ./controls
import ./draw/brush { Brush, fresh_pen }
import ./draw/circles { Circles }
import ./draw/room
import ./draw/stage
import ./game
import ./rules/space { Spot, spot }

live is_arranged = game.choice is not :show(_)
live circles = if @is_arranged { Circles.fitted_to(game.staged) } else { Circles.usual() }

// Enough pixels for a picture that's as wide as the window.
fn density() -> F64 {
  (F64(Window.size().0) * window.device_pixel_ratio / stage.size.x).clamp(1.0, 2.0)
}

fn paint_room(canvas: HTMLCanvasElement) {
  loop {
    pen = fresh_pen(canvas, stage.size, density()) else return
    room.draw_room(Brush { pen, camera: stage.balcony }, game.choice.room(), game.staged.lamp.xy())
    await Window.wait_for(["resize"])
  }
}

fn paint_stage(canvas: HTMLCanvasElement) {
  loop {
    pen = fresh_pen(canvas, stage.size, density()) else return
    if game.phase == :lobby {
      stage.draw_rehearsal(pen, game.current.salon, game.rehearsal, game.glimpses, @circles)
    } else {
      stage.draw_show(pen, game.current, game.glimpses, @circles, controls.goal)
    }

    _ = await Window.next_frame()
  }
}

fn floor_under(event: PointerEvent) -> Spot {
  stage.balcony.floor_at(spot(event.x, event.y) * (stage.size.x / event.width))
}

pub view Theater() {
  live is_playing = game.phase == :playing

  <div class="theater" class.playing={@is_playing}>
    <canvas
      key="{game.choice.room().name} {game.staged.lamp.x} {game.staged.lamp.y}"
      aria-hidden="true"
      on.mount={await paint_room(element)}
    ></canvas>
    <canvas
      role="img"
      aria-label="The salon"
      on.mount={await paint_stage(element)}
      on.pointerdown={
        if @is_playing and event.button == 0 {
          controls.start_leading(event.id, floor_under(event))
        }
      }
      on.pointermove={controls.lead(event.id, floor_under(event))}
      on.pointerup={controls.stop_leading(event.id)}
      on.pointercancel={controls.stop_leading(event.id)}
    ></canvas>
  </div>
}
