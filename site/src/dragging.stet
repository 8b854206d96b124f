// Dragging a thing over the stage, while a salon is arranged.
import ./draw/handles { Grip }
import ./editing
import ./rules/space { Spot }

// `pressed_at` is none once the pointer has really moved, so that an unsteady tap only chooses.
data Drag { pointer: Int, grip: Grip, pressed_at: Spot? }

// In the stage's pixels.
const steady_reach = 7.0

var drag: Drag? = none

pub fn start(pointer: Int, grip: Grip, pixel: Spot) {
  @drag = Drag { pointer, grip, pressed_at: pixel }
}

pub fn carry(pointer: Int, pixel: Spot) {
  held = @drag else return
  if held.pointer != pointer or not editing.is_open { return }
  if held.pressed_at is some(start) and (pixel - start).length() < steady_reach { return }
  @drag = Drag { ..held, pressed_at: none }
  _ = editing.apply(:move(held.grip.thing, held.grip.place_for(pixel)))
}

pub fn put_down(pointer: Int) {
  if @drag?.pointer == pointer { @drag = none }
}

pub fn stop() { @drag = none }
