// Where the model can walk to. She keeps her elbow room from every obstacle, so each one shuts her
// out of a disc. Discs that overlap each other or the edge of the floor make a fence.
import ./model { elbow_room }
import ./place { Place, half_depth, half_width, place }
import ./salon { Salon }

// The radius is in centimeters, so that no gap depends on rounding.
data Disc { at: Place, radius: Int }

// A line that she can't cross, between two posts. A post is a disc's position in the list, and the
// post after the last is all that lies off the floor.
data Rail { posts: (Int, Int), from: Place, to: Place }

pub type Floor { entrance: Place, discs: List<Disc>, rails: List<Rail> }

pub fn Floor.of(salon: Salon) -> Floor {
  discs = salon.obstacles().map(obstacle => Disc {
    at: Place.nearest(obstacle.at),
    radius: ((obstacle.radius + elbow_room) * 100.0).round().to_int_clamped(0, 1000),
  })

  var rails = List<Rail>()
  for post, disc in discs {
    // She can squeeze between two discs that only touch.
    for earlier, other in discs[..post] {
      if are_within(disc.at, other.at, disc.radius + other.radius) {
        rails.push(Rail { posts: (post, earlier), from: disc.at, to: other.at })
      }
    }

    Place { x, y } = disc.at
    for edge in [
      place(-half_width, y),
      place(half_width, y),
      place(x, -half_depth),
      place(x, half_depth),
    ] {
      // It runs a step past the edge, since she can walk along that.
      beyond = place(edge.x + edge.x / half_width, edge.y + edge.y / half_depth)
      if are_within(disc.at, edge, disc.radius) {
        rails.push(Rail { posts: (post, discs.size), from: disc.at, to: beyond })
      }
    }
  }

  Floor { entrance: Place.nearest(salon.entrance), discs, rails }
}

fn are_within(one: Place, other: Place, centimeters: Int) -> Bool {
  one.distance_squared(other) * 100 < centimeters * centimeters
}

pub fn Floor.can_reach(self, goal: Place) -> Bool {
  goal.is_on_floor()
    and not @discs.any(disc => are_within(disc.at, goal, disc.radius))
    and not @is_fenced_off(goal)
}

// A closed fence comes between the entrance and the goal just when the straight line from one to
// the other crosses it an odd number of times. So this joins the posts into fences, a rail at a
// time, and notes which posts are an odd number of crossings from the start of theirs.
fn Floor.is_fenced_off(self, goal: Place) -> Bool {
  var fence_of = List.filled_by(@discs.size + 1, post => post)
  var is_odd = List.filled(@discs.size + 1, false)
  for rail in @rails {
    (one, other) = rail.posts
    (kept, joined) = (fence_of[one], fence_of[other])
    disagrees = (is_odd[one] != is_odd[other]) != rail.crosses(@entrance, goal)
    if kept == joined and disagrees { return true }
    for post in 0..fence_of.size {
      if fence_of[post] == joined {
        fence_of[post] = kept
        is_odd[post] = is_odd[post] != disagrees
      }
    }
  }

  false
}

fn Rail.crosses(self, start: Place, end: Place) -> Bool {
  is_left_of(start, end, @from) != is_left_of(start, end, @to)
    and is_left_of(@from, @to, start) != is_left_of(@from, @to, end)
}

// A place that's on the line counts as to its right, so a fence is crossed once at a post.
fn is_left_of(from: Place, to: Place, at: Place) -> Bool {
  (to.x - from.x) * (at.y - from.y) > (to.y - from.y) * (at.x - from.x)
}
