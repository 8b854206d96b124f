// The picture of the salon. The room has a canvas of its own, since it seldom needs repainting.
import browser
import ./draw/brush { Brush, fresh_pen }
import ./draw/room
import ./draw/stage
import ./game

// Enough pixels for a picture that's as wide as the window.
fn density() -> F64 {
  (F64(Window.size().0) * window.device_pixel_ratio / stage.size.x).clamp(1.0, 2.0)
}

fn paint_room(canvas: HTMLCanvasElement) {
  loop {
    pen = fresh_pen(canvas, stage.size, density()) else return
    room.draw_room(Brush { pen, camera: stage.balcony }, game.venue)
    await Window.wait_for(["resize"])
  }
}

fn paint_stage(canvas: HTMLCanvasElement) {
  loop {
    pen = fresh_pen(canvas, stage.size, density()) else return
    stage.draw_stage(pen, game.salon, game.rehearsal, 0)
    _ = await Window.next_frame()
  }
}

pub view Theater() {
  <div class="theater">
    <canvas key={game.venue} aria-hidden="true" on.mount={await paint_room(element)}></canvas>
    <canvas role="img" aria-label="The salon" on.mount={await paint_stage(element)}></canvas>
  </div>
}
