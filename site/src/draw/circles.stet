// How large each critic's circle is, and where it goes. The five shows were seated to leave room
// for the usual places, and an arranged salon may not have been.
import ../rules/salon { Critic, Salon }
import ../rules/space { Spot, above, spot }
import ./area { Area }
import ./signals
import ./stage { balcony }

// In pixels. A circle is paper inside a dark border, and its rim runs along the middle of that.
pub const paper_radius = 33.0
const border = 6.0
pub const rim_radius = paper_radius + border / 2.0
pub const outer_radius = paper_radius + border

// The count sits on its edge, at the top right, and swells with each second.
pub const count_offset = spot(1.0, -1.0) * (outer_radius / 2.0.sqrt()).round()
pub const count_radius = 13.0
pub const count_swell = 6.0
const swollen_count_radius = count_radius + count_swell

// How far a circle keeps from the side of the stage, and from another circle's line.
const clearance = 3.0

// How many pixels a circle will shift and still count as in its usual place, and how far from its
// critic it will go to keep off the entrance, the chandelier and those who aren't looking.
const usual_reach = 48.0
const polite_reach = 300.0

// The pixels between a critic's eyes and their circle, which clear the tallest hat.
const hat_room = 37.0

// A circle that was fitted in is tied to its critic by a line.
pub type Circles { places: Map<Text, Spot>, pub readonly are_tied: Bool }

pub fn Circles.usual(salon: Salon) -> Circles {
  Circles { places: Map.of(salon.critics, it => (it.name, off_stars(salon, it))), are_tied: false }
}

// The usual place, or the nearest where it covers no stars. Its count is gone before its own look's
// stars come.
fn off_stars(salon: Salon, critic: Critic) -> Spot {
  earlier = salon.critics.filter(it => it.bar < critic.bar).map(it => signals.stars_area(it))
  together = salon.critics.filter(it => it.bar == critic.bar).map(it => signals.stars_area(it))
  area.nearest_where(
    usual_place(critic),
    usual_reach,
    at => Area.disc(at, outer_radius).fits_among(earlier + together)
      and Area.disc(at + count_offset, swollen_count_radius).fits_among(earlier),
  ) else panic("the five shows leave room for their circles")
}

pub fn Circles.place_of(self, critic: Critic) -> Spot {
  @places.get(critic.name) else usual_place(critic)
}

pub fn Circles.is_tied(self, critic: Critic) -> Bool { @are_tied and @places.has(critic.name) }

pub fn Circles.area_of(self, critic: Critic) -> Area { area_at(@place_of(critic)) }

// All that a circle can cover, with its border and its count.
fn area_at(middle: Spot) -> Area {
  Area { from: middle, to: middle + count_offset / 2.0, radius: outer_radius }
}

// A circle goes over its critic's head. In the front row it would hide the floor there, or whoever
// sits behind, so it goes beside the chair at the foot of the stage.
pub fn usual_place(critic: Critic) -> Spot {
  place = if critic.seat.y < -1.5 {
    spot(balcony.project(above(critic.seat, 0.2)).x + critic.seat.x.sign() * 80.0, 608.0)
  } else {
    balcony.project(critic.eye()) - spot(0.0, hat_room + outer_radius)
  }

  // The count needs room on the right.
  (left, right) = (outer_radius + clearance, count_offset.x + swollen_count_radius + clearance)
  spot(place.x.clamp(left, stage.size.x - right), place.y)
}

// Where a critic's line is tied.
pub fn head_of(critic: Critic) -> Spot {
  balcony.project(above(critic.seat, critic.eye().z - 0.08))
}

data Placed { critic: Critic, at: Spot }

pub fn Circles.fitted_to(salon: Salon) -> Circles {
  var placed = List<Placed>()
  for critic in salon.critics.sorted_by(it => it.bar) {
    placed.push(Placed { critic, at: room_for(salon, critic, placed) })
  }

  Circles { places: Map.of(placed, it => (it.critic.name, it.at)), are_tied: true }
}

// `placed` has the circles of the earlier looks, and some of this one's.
fn room_for(salon: Salon, critic: Critic, placed: [Placed]) -> Spot {
  cues = salon.cues()
  look = cues.count(bar => bar < critic.bar)

  // A circle is still fading when the next look's are up, so it has to keep off those critics too.
  is_up_with = placed.filter(it => it.critic.bar >= cues[max(look - 1, 0)])
  following = cues[min(look + 1, cues.size - 1)]
  needed = is_up_with.map(it => area_at(it.at))
    + salon.critics.filter(it => critic.bar <= it.bar <= following).map(it => area.of_critic(it))

  // Nor should it hide the stars that it's up with, or her on the chalk mark.
  wanted = needed
    + placed.map(it => area_at(it.at))
    + salon.critics.filter(it => it.bar == critic.bar).map(it => signals.stars_area(it))
    + [salon.marks.get(look)].filter_map(mark => mark.map(at => area.of_model(at)))
  polite = wanted + salon.critics.map(it => area.of_critic(it)) + [
    area.of_model(salon.entrance),
    Area.upright(salon.lamp.xy(), 0.3, (salon.lamp.z, salon.lamp.z)),
  ]

  // Each try asks for less than the one before.
  (usual, head, anywhere) = (usual_place(critic), head_of(critic), stage.size.length())
  heads = salon.critics.filter(it => it != critic).map(it => head_of(it))
  area.nearest_where(
    usual,
    usual_reach,
    at => is_plain(at, head, heads) and fits(at, head, polite, placed),
  )
    else area.nearest_where(
      head,
      polite_reach,
      at => is_plain(at, head, heads) and fits(at, head, polite, placed),
    )
    else area.nearest_where(head, polite_reach, at => fits(at, head, polite, is_up_with))
    else area.nearest_where(head, anywhere, at => fits(at, head, wanted, is_up_with))
    else area.nearest_where(head, anywhere, at => fits(at, head, needed, []))
    else panic("seven circles and eight critics shouldn't fill the stage")
}

// A line that ran under another circle could be taken for that one's.
fn fits(at: Spot, head: Spot, taken: [Area], others: [Placed]) -> Bool {
  berth = outer_radius + clearance
  area_at(at).fits_among(taken)
    and others.all(
      other => passes(at, head, other.at, berth)
        and passes(other.at, head_of(other.critic), at, berth)
    )
}

// Whether it's nearer its own critic's head than any other, and its line crosses no face.
fn is_plain(at: Spot, head: Spot, others: [Spot]) -> Bool {
  others.all(
    other => (at - other).length() > (at - head).length() and passes(at, head, other, 26.0)
  )
}

// Whether the line between two pixels gives a third this wide a berth.
fn passes(from: Spot, to: Spot, other: Spot, berth: F64) -> Bool {
  Area { from, to, radius: berth }.distance_to(other) > 0.0
}
