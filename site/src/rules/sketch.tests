import ./salon { Furnishing, Prop }
import ./season { Venue }
import ./skirt { Panel, Pose }
import ./space { Point, Spot, compass, point, spot }

// The claims about sight share their geometry with the code. This ray caster checks that geometry,
// so it mustn't call any of it, and it has its own copy of every measurement.

data Post { at: Spot, radius: F64, height: F64 }

fn eye_of(critic: Critic) -> Point { point(critic.seat.x, critic.seat.y, critic.dais + 1.2) }

table post_for(kind: Furnishing, at: Spot) -> Post {
  :column | _ => Post { at, radius: 0.3, height: 2.3 }
  :hedge  | _ => Post { at, radius: 0.42, height: 1.5 }
}

fn posts_around(salon: Salon, critic: Critic, pose: Pose) -> List<Post> {
  body = Post { at: pose.at, radius: 0.108, height: 1.75 }
  own_chair = Post { at: critic.seat, radius: 0.29, height: critic.dais + 0.44 }
  own_dais = Post { at: critic.seat, radius: 0.42, height: critic.dais }
  var posts: List<Post> = [body, own_chair, own_dais]
  for prop in salon.props { posts.push(post_for(prop.kind, prop.at)) }
  for other in salon.critics.filter(it => it.name != critic.name) {
    radius = if other.dais > 0.0 { 0.42 } else { 0.3 }
    posts.push(Post { at: other.seat, radius, height: other.dais + 1.32 })
  }

  posts
}

// Walks along the line a centimeter at a time, with the post grown by `margin` meters.
fn runs_into(post: Post, margin: F64, from: Point, to: Point) -> Bool {
  steps = ((to - from).length() * 100.0).to_int_clamped(1, 2000)
  for step in 0..=steps {
    place = from.mix(to, F64(step) / F64(steps))
    if place.z < post.height + margin and (place.xy() - post.at).length() < post.radius + margin {
      return true
    }
  }

  false
}

// Six times the signed volume between four points.
fn volume(a: Point, b: Point, c: Point, d: Point) -> F64 { (b - a).cross(c - a).dot(d - a) }

fn pierces_triangle(from: Point, to: Point, a: Point, b: Point, c: Point) -> Bool {
  if volume(a, b, c, from) * volume(a, b, c, to) >= 0.0 { return false }
  sides = [volume(from, to, a, b), volume(from, to, b, c), volume(from, to, c, a)]
  sides.all(side => side >= 0.0) or sides.all(side => side <= 0.0)
}

// Whether the line goes through the panel, once that's been scaled about its middle.
fn pierces(panel: Panel, scale: F64, from: Point, to: Point) -> Bool {
  [a, b, c, d] = panel.corners
  middle = middle_of(panel)
  [(a, b), (b, c), (c, d), (d, a)].any(
    ((one, next)) => pierces_triangle(
      from,
      to,
      middle,
      middle.mix(one, scale),
      middle.mix(next, scale),
    )
  )
}

fn middle_of(panel: Panel) -> Point {
  [a, b, c, d] = panel.corners
  (a + b + c + d) / 4.0
}

// 1 if the panel's outside is turned straight to the eye, and -1 if its lining is.
fn turn_toward(panel: Panel, eye: Point) -> F64 {
  [a, b, c, d] = panel.corners
  (c - a).cross(d - b).normalize_or_zero().dot((eye - middle_of(panel)).normalize_or_zero())
}

// Pleats twist a panel by up to 5° each way, which this follows and the game doesn't. So a line
// that grazes a panel's edge, or meets one nearly edge on, is too close to call. sight.tests has
// those cases, with flat panels.
const edge_on = 0.1

type Sight = in_view | turned_away | behind_them | behind_post | behind_skirt | too_close_to_call

// How many degrees someone who faces `focus` would have to turn to face `target`.
fn bearing(eye: Point, focus: Spot, target: Point) -> F64 {
  turn = (target.y - eye.y).atan2(target.x - eye.x) - (focus.y - eye.y).atan2(focus.x - eye.x)
  ((turn.to_degrees() + 180.0).floor_mod(360.0) - 180.0).abs()
}

fn cast_ray(panels: [Panel], index: Int, posts: [Post], eye: Point, focus: Spot) -> Sight {
  target = middle_of(panels[index])
  others = panels[..index] + panels[index + 1..]
  if turn_toward(panels[index], eye) < -1e-9 { return :turned_away }
  if (bearing(eye, focus, target) - 90.0).abs() < 1e-6 or focus == eye.xy() {
    return :too_close_to_call
  }

  if bearing(eye, focus, target) > 90.0 { return :behind_them }
  if posts.any(post => runs_into(post, 0.0, eye, target)) { return :behind_post }
  if turn_toward(panels[index], eye) < edge_on { return :too_close_to_call }

  in_line = others.filter(other => pierces(other, 1.2, eye, target))
  squarely = in_line.filter(other => turn_toward(other, eye).abs() > edge_on)
  if squarely.any(other => pierces(other, 0.8, eye, target)) { return :behind_skirt }

  is_near_miss = not in_line.is_empty() or posts.any(post => runs_into(post, 0.01, eye, target))
  if is_near_miss { :too_close_to_call } else { :in_view }
}

// Expects the sketch to agree with the ray caster, and returns what that found for each panel.
fn compare(salon: Salon, critic: Critic, pose: Pose) -> List<Sight> {
  sketch = Sketch.of(salon, critic, Model { pose })
  (panels, posts) = (pose.panels(), posts_around(salon, critic, pose))
  var sights = List<Sight>()
  for index, panel in panels {
    sight = cast_ray(panels, index, posts, eye_of(critic), pose.at)
    times_drawn = sketch.patches.count(patch => patch.panel == panel)
    if sight != :too_close_to_call {
      expect (index, sight, times_drawn) == (index, sight, if sight == :in_view { 1 } else { 0 })
    }

    sights.push(sight)
  }

  sights
}

test "a critic sees the panels that a ray caster does, wherever and however she stands" (
  venue: Venue,
  seat: u8,
  place: (i8, i8),
  heading: u8,
  spin: u8,
  trail: (i8, i8),
) {
  salon = venue.salon()
  pose = Pose {
    at: spot(F64(place.0) / 29.0, F64(place.1) / 47.0),
    heading: F64(heading),
    spin: F64(spin) / 255.0,
    trail: spot(F64(trail.0), F64(trail.1)) / 370.0,
  }

  expect compare(salon, salon.critics[Int(seat) % salon.critics.size], pose).size == 80
}

test "a critic sees the panels that a ray caster does, when her skirt reaches their seat" (
  venue: Venue,
  seat: u8,
  side: u8,
  gap: u8,
  spin: u8,
  trail: (i8, i8),
) {
  salon = venue.salon()
  critic = salon.critics[Int(seat) % salon.critics.size]
  pose = Pose {
    at: critic.seat + compass(F64(side)) * (0.65 + F64(gap) / 400.0),
    heading: 0.0,
    spin: F64(spin) / 255.0,
    trail: spot(F64(trail.0), F64(trail.1)) / 370.0,
  }

  expect compare(salon, critic, pose).size == 80
}

// No real seat is high enough to look over a hedge or past her head, so only this tests how tall
// things are.
test "a critic sees the panels that a ray caster does, over the top of whatever is in the way" {
  dais = F64(each(1..=16)) / 2.0
  high = Critic { name: "High", favorite: :ruby, seat: spot(2.0, 0.0), bar: 1, dais }
  low = Critic { ..high, name: "Low", seat: spot(1.0, 0.0), dais: 0.0 }
  empty = Salon { lamp: point(0.0, 0.0, 3.4), entrance: spot(0.0, 0.0), critics: [high] }
  crowded = [0.0, 0.8].map(it => Salon { ..empty, critics: [high, Critic { ..low, dais: it }] })
  furnished = Furnishing.all.map(kind => Salon { ..empty, props: [Prop { kind, at: low.seat }] })
  pose = Pose { at: spot(0.0, 0.0), heading: 0.1, spin: 1.0, trail: spot(0.0, 0.0) }
  for salon in crowded + furnished + [empty] { expect compare(salon, high, pose).size == 80 }
}

test "the ray caster meets every way of being hidden, from the seats of the real salons" {
  set_time_limit(120s)
  var sights = List<Sight>()
  for venue in Venue.all {
    salon = venue.salon()
    for critic in salon.critics {
      for number, at in salon.marks {
        // The skirt seldom hides itself, except when it trails across someone's view.
        trail = (critic.seat - at).normalize_or_zero().perpendicular() * 0.33
        pose = Pose { at, heading: F64(number), spin: F64(number) * 0.33, trail }
        sights.append(compare(salon, critic, pose))
      }

      brushing_past = critic.seat - critic.seat.normalize_or_zero() * 0.77
      pose = Pose { at: brushing_past, heading: 0.0, spin: 1.0, trail: spot(0.0, 0.0) }
      sights.append(compare(salon, critic, pose))
    }
  }

  expect Sight.all.all(sight => sights.count(it => it == sight) >= 10)
  expect sights.count(it => it == :too_close_to_call) * 10 < sights.size
}

// A sketch with just this much of each shade. A real tie is too rare to play for.
pub fn sketch_with(favorite: Shade, extents: [(Shade, Int)]) -> Sketch {
  model = Model.standing(spot(0.0, 0.0))
  panel = model.pose.panels()[0]
  patches = extents.map(((shade, extent)) => Patch { panel, color: shade.color(), extent })
  critic = Critic { name: "H", favorite, seat: spot(2.0, 0.0), bar: 1 }
  Sketch { critic, model, patches, approval: verdict.approval(patches, favorite) }
}
