// A room, and the critics who sit in it.
import json { Json }
import ./color { Shade }
import ./model { ticks_per_second }
import ./obstacle { Obstacle }
import ./sight { Scene }
import ./skirt { Pose, waist_radius }
import ./space { Point, Spot, above }

// The band plays a waltz, and critics look up on the first beat of a bar.
pub const ticks_per_beat = ticks_per_second / 2
pub const ticks_per_bar = 3 * ticks_per_beat

pub type Bar = Int where 1 <= it <= 1000

pub const chair_radius = 0.29
pub const chair_height = 0.44

const seated_eye_height = 1.2
const model_height = 1.75

// `dais` is the height of the platform under their chair, if there is one.
pub data Critic { name: Text, favorite: Shade, seat: Spot, bar: Bar, dais: F64 = 0.0 }

// The tick at which they look up.
pub fn Critic.moment(self) -> Int { @bar * ticks_per_bar }

pub fn Critic.eye(self) -> Point { above(@seat, @dais + seated_eye_height) }

// A number below `choices` that's always the same for one critic, to pick their looks and habits.
pub fn Critic.quirk(self, choices: Int) -> Int { @name.bytes.sum(letter => Int(letter)) % choices }

fn Critic.obstacle(self) -> Obstacle {
  Obstacle { at: @seat, radius: if @dais > 0.0 { 0.42 } else { 0.3 }, height: @eye().z + 0.12 }
}

// The part of their own place that's in their way. Seen from above, the chair covers the dais too.
fn Critic.chair(self) -> Obstacle {
  Obstacle { at: @seat, radius: chair_radius, height: @dais + chair_height }
}

pub table Furnishing | label: Str | radius: F64 | height: F64 {
  column             | "column"   | 0.3         | 2.3
  hedge              | "hedge"    | 0.42        | 1.5
}

// Stored salons and links have an older word for a hedge.
pub Furnishing is Json { hedge as "topiary" }

pub data Prop { kind: Furnishing, at: Spot }

fn Prop.obstacle(self) -> Obstacle {
  Obstacle { at: @at, radius: @kind.radius, height: @kind.height }
}

// `marks` has a good place to stand for each cue, in order.
pub data Salon {
  lamp: Point,
  entrance: Spot,
  marks: List<Spot> = [],
  critics: List<Critic>,
  props: List<Prop> = [],
}

pub fn Salon.most_stars(self) -> Int { 5 * @critics.size }

// All that the model has to walk round.
pub fn Salon.obstacles(self) -> List<Obstacle> {
  @props.map(prop => prop.obstacle()) + @critics.map(critic => critic.obstacle())
}

// The furniture, the other critics, the model's body and their own chair can get in a critic's way.
pub fn Salon.scene_for(self, critic: Critic, pose: Pose) -> Scene {
  spec body = Obstacle { at: pose.at, radius: waist_radius * 0.9, height: model_height }
  claim identical(result.panels, pose.panels()) and identical(result.lamp, @lamp)
  claim identical(result.focus, pose.at)

  // Nothing that stands in the room is left out, but only their chair counts on their own seat.
  claim every prop in @props {
    prop.at == critic.seat or any it in result.obstacles { identical(it, prop.obstacle()) }
  }

  claim every other in @critics {
    other.seat == critic.seat or any it in result.obstacles { identical(it, other.obstacle()) }
  }

  claim any it in result.obstacles { identical(it, body) }
  claim any it in result.obstacles { identical(it, critic.chair()) }

  // Nothing else gets in their way.
  claim every it in result.obstacles {
    identical(it, body)
      or identical(it, critic.chair())
      or (it.at != critic.seat and any prop in @props { identical(it, prop.obstacle()) })
      or (it.at != critic.seat and any other in @critics { identical(it, other.obstacle()) })
  }

  var obstacles = @obstacles().filter(obstacle => obstacle.at != critic.seat)
  obstacles.push(critic.chair())
  obstacles.push(Obstacle { at: pose.at, radius: waist_radius * 0.9, height: model_height })
  Scene { panels: pose.panels(), obstacles, lamp: @lamp, focus: pose.at }
}

// The bars on which anyone looks up, in order.
pub fn Salon.cues(self) -> List<Bar> {
  claim every critic in @critics { result.has(critic.bar) }
  claim every bar in result {
    any critic in @critics { critic.bar == bar }
  }

  claim every later in 0..result.size {
    every earlier in 0..later { result[earlier] < result[later] }
  }

  var bars = List<Bar>()
  for critic in @critics {
    invariant bars.all_distinct(bar => bar)

    if not bars.has(critic.bar) { bars.push(critic.bar) }
  }

  bars.sorted()
}
