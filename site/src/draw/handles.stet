// What can be picked up on the stage while a salon is arranged, and the guides that go with it.
import browser
import ../rules/change { Thing, things_in }
import ../rules/model { reach }
import ../rules/place { Place }
import ../rules/plan { Draft }
import ../rules/space { Spot, above, point, spot }
import ./area { Area }
import ./brush { Brush, stroke }
import ./camera { Camera }
import ./chalk
import ./circles { Circles, outer_radius }
import ./stage { balcony }

// A part of the picture that stands for a thing. It's dragged as if it were `height` off the floor.
data Handle { thing: Thing, area: Area, height: F64 }

fn upright(thing: Thing, at: Spot, radius: F64, heights: (F64, F64)) -> Handle {
  Handle { thing, area: Area.upright(at, radius, heights), height: (heights.0 + heights.1) / 2.0 }
}

// Whatever is painted on top comes first. The chandelier can hang out of the picture, so the star
// under it is a handle too. The middle of a ✕ comes before whoever hides it, so that it can be
// picked up where it was put down.
fn handles_in(draft: Draft, marks: Map<Int, Place>, circles: Circles, pixel: Spot) -> List<Handle> {
  salon = draft.salon()
  crosses = mark_handles(marks, pixel, at => Area.upright(at.spot(), 0.15, (0.0, 0.0)))
  labels = mark_handles(marks, pixel, at => label_area(marks, at))
  arms = mark_handles(marks, pixel, at => Area.upright(at.spot(), 0.28, (0.0, 0.0)))
  circle_handles = List.filled_by(salon.critics.size, index => {
    at = circles.place_of(salon.critics[index])
    Handle { thing: :guest(index), area: Area.disc(at, outer_radius), height: 1.5 }
  })

  things = things_in(draft).filter_map(thing => thing.place_in(draft, marks).map(at => (thing, at)))
  figures = things.sorted_by(((_, place)) => place.y).filter_map(((thing, place)) => {
    at = place.spot()
    match thing {
      :guest(index) => some(upright(thing, at, 0.3, (0.1, salon.critics[index].eye().z - 0.1)))
      :piece(index) => some(
        upright(
          thing,
          at,
          draft.pieces[index].kind.radius,
          (0.1, draft.pieces[index].kind.height - 0.1),
        )
      )
      :entrance => some(upright(thing, at, 0.35, (0.1, 1.5)))
      :lamp | :mark(_) => none
    }
  })

  under_lamp = salon.lamp.xy()
  crosses
    + labels
    + circle_handles
    + [upright(:lamp, under_lamp, 0.36, (salon.lamp.z, salon.lamp.z + 0.1))]
    + figures
    + arms
    + [upright(:lamp, under_lamp, 0.55, (0.0, 0.0))]
}

// The nearest to the pointer come first, and of those that coincide, the earliest look's.
fn mark_handles(marks: Map<Int, Place>, pixel: Spot, area_of: fn(Place) -> Area) -> List<Handle> {
  marks
    .map((look, at) => Handle { thing: :mark(look), area: area_of(at), height: 0.0 })
    .sorted_by(it => (it.area.middle() - pixel).length())
}

// It's about as wide as its lettering.
fn label_area(marks: Map<Int, Place>, at: Place) -> Area {
  half_width = 13.0 + 9.0 * F64(marks.count((_, other) => other == at))
  Area.label(balcony.project(above(at.spot(), 0.0)) + spot(0.0, 30.0), spot(half_width, 12.0))
}

// A hold on a thing, which doesn't jump to the pointer.
pub type Grip { pub readonly thing: Thing, height: F64, offset: Spot }

// A press that misses everything takes the nearest thing within `slack` pixels.
pub fn grip_at(
  draft: Draft,
  marks: Map<Int, Place>,
  circles: Circles,
  pixel: Spot,
  slack: F64,
) -> Grip? {
  near = handles_in(draft, marks, circles, pixel).filter(it => it.area.distance_to(pixel) <= slack)
  handle = try near.min_by(it => max(it.area.distance_to(pixel), 0.0))
  offset = (try handle.thing.place_in(draft, marks)).spot() - under(pixel, handle.height)
  Grip { thing: handle.thing, height: handle.height, offset }
}

// Past the edge of the floor, the thing slides along it.
pub fn Grip.place_for(self, pixel: Spot) -> Place {
  Place.nearest((under(pixel, @height) + @offset).max(reach * -1.0).min(reach))
}

// The place on the floor below whatever shows at this pixel and is this high.
fn under(pixel: Spot, height: F64) -> Spot {
  Camera { ..balcony, eye: balcony.eye - point(0.0, 0.0, height) }.floor_at(pixel)
}

// The edge of the floor, the chalk marks, and a ring round the chosen thing. These go under
// everyone.
pub fn draw_guides(brush: Brush, draft: Draft, chosen: Thing, marks: Map<Int, Place>) {
  corners = [spot(1.0, 1.0), spot(1.0, -1.0), spot(-1.0, -1.0), spot(-1.0, 1.0), spot(1.0, 1.0)]
  brush.trace(corners.map(corner => above(reach * corner, 0.0)))
  stroke(brush.pen, 1.5, "#f4ead850")
  if chosen.place_in(draft, marks)?.spot() is some(at) {
    brush.disc(above(at, 0.0), 0.7, "#ffd97730")
    stroke(brush.pen, 4.0, "#ffd977")
    if chosen == :lamp {
      brush.trace([above(at, 0.0), draft.salon().lamp])
      stroke(brush.pen, 1.5, "#ffd977")
    }
  }

  for _, at in marks { chalk.draw_cross(brush, at.spot()) }
}

// Each mark has the numbers of its looks beside it, even where someone hides it.
pub fn draw_look_numbers(brush: Brush, marks: Map<Int, Place>) {
  for at in Set.of(marks.values()) {
    looks = marks.filter((_, other) => other == at).keys().map(look => "{look}")
    chalk.draw_label(brush, "✕ {looks.join(", ")}", label_area(marks, at).middle())
  }
}
