import ../rules/space { compass }

// A point and a radius, in meters.
pub type Ball = (Point, F64)

// Balls that take in a critic, their hat and their chair, whichever way they look. The dais is left
// out.
pub fn outline(critic: Critic) -> List<Ball> {
  sitter = Sitter.of(critic)
  var balls: List<Ball> = [(sitter.at(-0.05, 0.0, 0.6), 0.2), (sitter.at(0.0, 0.0, 0.92), 0.22)]
  for step in 0..=10 {
    along = F64(step) / 10.0
    round = compass(tau * along)
    balls.push((sitter.at(round.x * 0.29, round.y * 0.29, 0.44), 0.03))
    balls.push((sitter.at(-0.28, round.x * 0.2, 0.72 + round.y * 0.18), 0.03))
    for side in [-1.0, 1.0] {
      for ahead in [-0.2, 0.17] {
        balls.push((sitter.at(ahead, side * 0.2, 0.42 * along), 0.02))
      }

      balls.push((sitter.at(0.32, side * 0.08, 0.03 + 0.65 * along), 0.09))
      balls.push((sitter.at(0.0, side * 0.22, 0.7 + 0.23 * along), 0.05))
    }

    // A raised head leans back from wherever the model is.
    lean = above(round * -0.4, 1.0).normalize_or_zero()
    balls.extend(hat_outline(critic, sitter.at(-0.01, 0.0, 1.2), lean))
  }

  bowed = above(sitter.front * 0.55, 1.0).normalize_or_zero()
  balls + hat_outline(critic, sitter.at(0.1, 0.0, 1.09), bowed)
}

fn hat_outline(critic: Critic, head: Point, up: Point) -> List<Ball> {
  base = head + up * 0.09
  top: Ball = match Hat.all[critic.quirk(Hat.all.size)] {
    :brimmed | :beret => (base + up * 0.04, 0.09)
    :tall => (base + point(0.0, 0.0, 0.16), 0.09)
    :plumed => (base + up * 0.23 + point(0.1, 0.0, 0.0), 0.06)
  }

  [(head, 0.12), top] + [-0.1, 0.1].map(side => (base + point(side, 0.0, 0.0), 0.1))
}

test "a critic in the very middle of the room still faces somewhere" {
  expect Sitter.of(Critic { name: "A", favorite: :ruby, seat: spot(0.0, 0.1), bar: 1 }).front
    == spot(0.0, -1.0)
}
