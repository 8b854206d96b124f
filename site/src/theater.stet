// The picture of the salon. The room has a canvas of its own, since it seldom needs repainting.
import browser
import ./controls
import ./dragging
import ./draw/brush { Brush, fresh_pen }
import ./draw/circles { Circles }
import ./draw/handles
import ./draw/room
import ./draw/stage
import ./editing
import ./game
import ./rules/space { Spot, spot }
import ./studio

live is_arranged = game.choice is not :show(_)

live circles = if @is_arranged {
  Circles.fitted_to(game.staged)
} else {
  Circles.usual(game.staged)
}

// Enough pixels for a picture that's as wide as the window.
fn density() -> F64 {
  (F64(Window.size().0) * window.device_pixel_ratio / stage.size.x).clamp(1.0, 2.0)
}

fn paint_room(canvas: HTMLCanvasElement) {
  loop {
    pen = fresh_pen(canvas, stage.size, density()) else return
    room.draw_room(Brush { pen, camera: stage.balcony }, game.choice.room(), game.staged.lamp.xy())
    await Window.wait_for(["resize"])
  }
}

fn paint_stage(canvas: HTMLCanvasElement) {
  loop {
    pen = fresh_pen(canvas, stage.size, density()) else return
    if game.phase == :lobby {
      brush = Brush { pen, camera: stage.balcony }
      if editing.is_open {
        handles.draw_guides(brush, editing.plan, studio.chosen, editing.mark_places)
      }

      stage.draw_rehearsal(pen, game.current.salon, game.rehearsal, game.glimpses, @circles)
      if editing.is_open { handles.draw_look_numbers(brush, editing.mark_places) }
    } else {
      stage.draw_show(pen, game.current, game.glimpses, @circles, controls.goal)
    }

    _ = await Window.next_frame()
  }
}

fn pixel_under(event: PointerEvent) -> Spot {
  spot(event.x, event.y) * (stage.size.x / event.width)
}

fn floor_under(event: PointerEvent) -> Spot { stage.balcony.floor_at(pixel_under(event)) }

fn press(event: PointerEvent) {
  if event.button != 0 { return }
  if game.phase == :playing { controls.start_leading(event.id, floor_under(event)) }
  if not editing.is_open { return }

  // A finger is blunter than a mouse.
  slack = if event.touch { 35.0 } else { 10.0 }
  pixel = pixel_under(event)
  grip = handles.grip_at(editing.plan, editing.mark_places, @circles, pixel, slack) else return
  if studio.choose(grip.thing) { dragging.start(event.id, grip, pixel) }
}

fn follow(event: PointerEvent) {
  controls.lead(event.id, floor_under(event))
  dragging.carry(event.id, pixel_under(event))
}

fn release(event: PointerEvent) {
  controls.stop_leading(event.id)
  dragging.put_down(event.id)
}

pub view Theater() {
  <div class="theater" class.playing={game.phase == :playing} class.arranged={editing.is_open}>
    <canvas
      key="{game.choice.room().name} {game.staged.lamp.x} {game.staged.lamp.y}"
      aria-hidden="true"
      on.mount={await paint_room(element)}
    ></canvas>
    <canvas
      role="img"
      aria-label="The salon"
      on.mount={await paint_stage(element)}
      tabindex={if editing.is_open { some(0) } else { none }}
      on.keydown={if editing.is_open { studio.nudge(studio.chosen, event) }}
      on.pointerdown={press(event)}
      on.pointermove={follow(event)}
      on.pointerup={release(event)}
      on.pointercancel={release(event)}
    ></canvas>
  </div>
}
