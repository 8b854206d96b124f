// How the model walks and twirls.
import math { pi, tau }
import ./obstacle { Obstacle }
import ./skirt { Pose }
import ./space { Spot, spot }

// The show moves in fixed ticks, so that it plays the same on every screen.
pub const ticks_per_second = 60
const tick = 1.0 / F64(ticks_per_second)

// She stays within this far of the middle of the floor.
pub const reach = spot(4.4, 2.7)

// She keeps this far from the furniture.
pub const elbow_room = 0.35

const top_speed = 2.3
const seconds_to_wind_up = 2.6
const seconds_to_wind_down = 3.2
const top_turns_per_second = 1.5
const trail_per_speed = 0.15

// What the player asks for. The length of `walk` is a fraction of her top speed.
pub data Steering { walk: Spot = spot(0.0, 0.0), is_twirling: Bool = false }

// `stride` is how far she has walked, which sets where her feet are.
pub data Model { pose: Pose, velocity: Spot = spot(0.0, 0.0), stride: F64 = 0.0 }

pub fn Model.standing(at: Spot) -> Model {
  Model { pose: Pose { at, heading: -pi / 2.0, spin: 0.0, trail: spot(0.0, 0.0) } }
}

pub fn Model.step(edit self, steering: Steering, obstacles: [Obstacle]) {
  @walk(steering.walk / max(steering.walk.length(), 1.0), obstacles)
  @twirl(steering.is_twirling)
  @pose.trail = @pose.trail.mix(@velocity * -trail_per_speed, 7.0 * tick)
}

fn Model.walk(edit self, direction: Spot, obstacles: [Obstacle]) {
  from = @pose.at
  wanted = from + @velocity.mix(direction * top_speed, 7.0 * tick) * tick
  to = slide(wanted, obstacles).max(reach * -1.0).min(reach)

  // Sliding off one thing can push her into another, and then she's wedged and stays put.
  if obstacles.all(obstacle => gap(to, obstacle) > -0.001) { @pose.at = to }

  // Only real movement counts, so walking into a chair doesn't lift the skirt.
  @velocity = (@pose.at - from) / tick
  @stride += @velocity.length() * tick
}

fn gap(place: Spot, obstacle: Obstacle) -> F64 {
  (place - obstacle.at).length() - obstacle.radius - elbow_room
}

fn slide(wanted: Spot, obstacles: [Obstacle]) -> Spot {
  var place = wanted
  for obstacle in obstacles {
    overlap = -gap(place, obstacle)
    if overlap > 0.0 {
      place = place + (place - obstacle.at).normalize_or_zero() * overlap
    }
  }

  place
}

fn Model.twirl(edit self, is_twirling: Bool) {
  change = if is_twirling { tick / seconds_to_wind_up } else { -tick / seconds_to_wind_down }
  @pose.spin = (@pose.spin + change).clamp(0.0, 1.0)

  // A skirt rises with the square of the rate of turning.
  if @pose.spin > 0.0 {
    @pose.heading += @pose.spin.sqrt() * top_turns_per_second * tau * tick
  } else if @velocity.length() > 0.2 {
    off_course = (@velocity.y.atan2(@velocity.x) - @pose.heading + pi).floor_mod(tau) - pi
    @pose.heading += off_course * 9.0 * tick
  }
}

// The walk that brings her to a stop at this place.
pub fn Model.walk_to(self, goal: Spot) -> Spot { (goal - @pose.at) * 2.5 - @velocity * 0.2 }
