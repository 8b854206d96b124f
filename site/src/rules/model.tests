const east = Steering { walk: spot(1.0, 0.0) }

fn after(ticks: Int, steering: Steering, take model: Model, obstacles: [Obstacle] = []) -> Model {
  for _ in 0..ticks { model.step(steering, obstacles) }
  model
}

fn centered() -> Model { Model.standing(spot(0.0, 0.0)) }

test "she faces the way that she walks, and the skirt trails behind" {
  model = after(60, east, centered())
  expect 1.9 < model.pose.at.x < 2.1 and model.pose.at.y == 0.0
  expect model.pose.heading.abs() < 0.01
  expect model.pose.trail.x < -0.3
}

test "walking on the diagonal is no faster" {
  model = after(60, Steering { walk: spot(1.0, 1.0) }, centered())
  expect model.velocity.length().is_near(2.3, 0.01)
}

test "a twirl winds up while it's held, and winds down when it's let go" {
  half = after(78, Steering { is_twirling: true }, centered())
  expect half.pose.spin.is_near(0.5, 0.001)
  expect after(200, Steering { is_twirling: true }, half).pose.spin == 1.0
  expect after(48, Steering {}, half).pose.spin.is_near(0.25, 0.001)
  expect after(200, Steering {}, half).pose.spin == 0.0
}

test "walking into a wall doesn't lift the skirt" {
  model = after(300, east, centered())
  expect model.pose.at.x == 4.4 and model.pose.trail.length() < 0.001
}

test "she slides round a chair that's nearly in her path" {
  chair = Obstacle { at: spot(1.5, 0.1), radius: 0.3, height: 1.0 }
  expect after(180, east, centered(), obstacles: [chair]).pose.at.x > 2.5
}

test "she never leaves the floor or walks through a chair" (moves: List<(i8, i8, u8)>) {
  chairs = [spot(1.0, 0.5), spot(1.0, -0.5), spot(-4.2, 0.0)].map(at => Obstacle {
    at,
    radius: 0.3,
    height: 1.0,
  })

  var model = centered()
  for (x, y, ticks) in moves {
    for _ in 0..Int(ticks) {
      model.step(Steering { walk: spot(F64(x), F64(y)) }, chairs)
      expect model.pose.at.x.abs() <= 4.4 and model.pose.at.y.abs() <= 2.7
      expect chairs.all(chair => (model.pose.at - chair.at).length() > 0.64)
    }
  }
}
