// The places that a player can put things. They're whole tenths of a meter, so that distances and
// saved salons are exact.
import json { Json }
import ./model
import ./space { Spot, spot }

// The floor where she can walk runs this far each way from its middle.
pub const half_width = 44
pub const half_depth = 27

pub data Place is Json { x: Int, y: Int }

pub fn place(x: Int, y: Int) -> Place { Place { x, y } }

// It may be off the floor.
pub fn Place.nearest(at: Spot) -> Place { place(tenths(at.x), tenths(at.y)) }

fn tenths(meters: F64) -> Int { (meters * 10.0).round().to_int_clamped(-1000, 1000) }

pub fn Place.spot(self) -> Spot { spot(F64(@x) / 10.0, F64(@y) / 10.0) }

pub fn Place.is_on_floor(self) -> Bool {
  -half_width <= @x <= half_width and -half_depth <= @y <= half_depth
}

pub fn Place.distance_squared(self, other: Place) -> Int {
  (@x - other.x) * (@x - other.x) + (@y - other.y) * (@y - other.y)
}

// In meters, as in "(-0.6, 2)".
pub fn Place.label(self) -> Text { "({@spot().x}, {@spot().y})" }

// Every place on the floor whose coordinates are multiples of `step`. The nearest to the middle
// come first, then the leftmost, then the frontmost.
pub fn from_the_middle(step: Int) -> List<Place> {
  var places = List<Place>()
  for column in -half_width / step..=half_width / step {
    for row in -half_depth / step..=half_depth / step {
      places.push(place(column * step, row * step))
    }
  }

  places.sorted_by(it => (it.distance_squared(place(0, 0)), it.x, it.y))
}

expect place(half_width, half_depth).spot() == model.reach
expect place(-6, 20).label() == "(-0.6, 2)" and Place.nearest(spot(-0.56, 2.04)) == place(-6, 20)
expect from_the_middle(4).size == 23 * 13

expect from_the_middle(4)[..5]
  == [place(0, 0), place(-4, 0), place(0, -4), place(0, 4), place(4, 0)]
