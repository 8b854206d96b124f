// What the player's hands are doing, and what that asks of the model.
import ./rules/model { Model, Steering }
import ./rules/space { Spot, spot }

type Control = left | right | back | forward | twirl

// Keys go by their place on the keyboard, so that W, A, S and D form a cluster in any layout.
table control_for(code: Str) -> Control? {
  "ArrowLeft" or "KeyA"  => :left
  "ArrowRight" or "KeyD" => :right
  "ArrowUp" or "KeyW"    => :back
  "ArrowDown" or "KeyS"  => :forward
  "Space"                => :twirl
  else                   => none
}

var held_keys = Set<Text>()
var pointers_on_button = Set<Int>()

// Where the player last pointed. She walks there, unless a key has taken over since.
pub var goal: Spot? = none

// The goal follows each of these pointers for as long as it's down.
var leaders = Set<Int>()

pub live is_twirling = not @pointers_on_button.is_empty() or is_held(:twirl)

fn is_held(control: Control) -> Bool { @held_keys.any(code => control_for(code) == control) }

fn axis(negative: Control, positive: Control) -> F64 {
  (if is_held(positive) { 1.0 } else { 0.0 }) - (if is_held(negative) { 1.0 } else { 0.0 })
}

pub fn steering(model: Model) -> Steering {
  walk = match @goal {
    some(place) => model.walk_to(place)
    none => spot(axis(:left, :right), axis(:forward, :back))
  }

  Steering { walk, is_twirling: @is_twirling }
}

pub fn is_control(code: Str) -> Bool { control_for(code) is not none }
pub fn is_pressed(code: Str) -> Bool { @held_keys.has(code) }

pub fn press(code: Str) {
  @held_keys.add(code)
  if control_for(code) != Control.twirl { @goal = none }
}

pub fn release(code: Str) { _ = @held_keys.swap_remove(code) }
pub fn press_button(pointer: Int) { @pointers_on_button.add(pointer) }
pub fn release_button(pointer: Int) { _ = @pointers_on_button.swap_remove(pointer) }

pub fn start_leading(pointer: Int, place: Spot) {
  @leaders.add(pointer)
  @goal = place
}

pub fn lead(pointer: Int, place: Spot) {
  if @leaders.has(pointer) { @goal = place }
}

pub fn stop_leading(pointer: Int) { _ = @leaders.swap_remove(pointer) }

pub fn let_go() {
  @held_keys = Set<Text>()
  @pointers_on_button = Set<Int>()
  @leaders = Set<Int>()
  @goal = none
}
