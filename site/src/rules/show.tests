import ./salon { Prop }
import ./space { point, spot }

// The critics aren't listed in the order that they look, and two of them look together.
pub fn small_salon() -> Salon {
  Salon {
    lamp: point(2.0, 0.0, 3.4),
    entrance: spot(0.0, 0.0),
    critics: [
      Critic { name: "Late", favorite: :emerald, seat: spot(0.0, 2.0), bar: 3 },
      Critic { name: "East", favorite: :violet, seat: spot(2.5, 0.0), bar: 2 },
      Critic { name: "West", favorite: :turquoise, seat: spot(-2.5, 0.0), bar: 2 },
    ],
  }
}

fn played(salon: Salon, ticks: Int, twirl_from: Int = 9999) -> Show {
  var show = Show(salon)
  for tick in 0..ticks { show.step(Steering { is_twirling: tick >= twirl_from }) }
  show
}

fn names(sketches: [Sketch]) -> List<Text> { sketches.map(sketch => sketch.critic.name) }

test "critics sketch on their own tick, and not before" {
  expect played(small_salon(), 179).sketches().is_empty()
  expect names(played(small_salon(), 180).sketches()) == ["East", "West"]
  expect names(played(small_salon(), 270).sketches()) == ["Late", "East", "West"]
}

test "the next critics are those with the soonest moment that's still to come" {
  expect played(small_salon(), 179).next_critics().map(it => it.name) == ["East", "West"]
  expect played(small_salon(), 180).next_critics().map(it => it.name) == ["Late"]
  expect played(small_salon(), 270).next_critics().is_empty()
}

test "the show ends two bars after the last look" {
  expect not played(small_salon(), 449).is_over()
  expect played(small_salon(), 450).is_over()
  expect Show(Salon { ..small_salon(), critics: [] }).is_over()
}

// East has the lamp on her side and West faces it, which puts them two shades apart.
test "one turn shows two critics different dresses, and pleases both" {
  show = played(small_salon(), 180, twirl_from: 60)
  expect show.sketches().map(sketch => sketch.main_shade()) == [some(:violet), some(:turquoise)]
  expect show.has_ovation(2) and not show.has_ovation(3)
  expect not played(small_salon(), 180).has_ovation(2)
}

test "a critic behind a column sees nothing, and still makes a sketch" {
  salon = Salon { ..small_salon(), props: [Prop { kind: :column, at: spot(1.9, 0.0) }] }
  show = played(salon, 180, twirl_from: 60)
  [east, west] = show.sketches() else panic("two critics should have looked")
  expect east.patches.is_empty() and east.stars() == 0 and east.main_shade() is none
  expect west.is_pleased() and show.stars() == west.stars() and not show.has_ovation(2)
}

test "one critic can block another's view, unless that one sits on a dais" (dais: Bool) {
  back = Critic {
    name: "Back",
    favorite: :ruby,
    seat: spot(3.3, 0.0),
    bar: 1,
    dais: if dais { 1.0 } else { 0.0 },
  }

  salon = Salon { ..small_salon(), critics: small_salon().critics + [back] }
  expect Sketch.of(salon, back, Model.standing(spot(0.0, 0.0))).patches.is_empty() == not dais
}

test "from above, the far side of a flying skirt shows, except where her body is in the way" {
  high = Critic { name: "High", favorite: :ruby, seat: spot(1.5, 0.0), bar: 1, dais: 1.0 }
  var model = Model.standing(spot(0.0, 0.0))
  model.pose.spin = 1.0
  seen = Sketch.of(Salon { ..small_salon(), critics: [high] }, high, model).patches
  far_side = seen.map(patch => patch.panel.center).filter(center => center.x < -0.3)
  expect not far_side.is_empty() and far_side.all(center => center.y.abs() > 0.12)
}

test "a critic doesn't see the hem through their own chair or dais" {
  (dais, distance) = each((0.0, 0.65), (0.8, 0.77))
  critic = Critic { name: "Near", favorite: :ruby, seat: spot(0.0, 0.0), bar: 1, dais }
  salon = Salon { ..small_salon(), critics: [critic] }

  // She stands as close as she can, so her hem is under the chair or inside the dais.
  model = Model.standing(spot(distance, 0.0))
  beneath = model.pose.panels()
    .filter(it => it.center.z < 0.4 and it.center.xy().length() < 0.29 + dais / 8.0)
  seen = Sketch.of(salon, critic, model).patches
  expect not beneath.is_empty() and seen.size >= 10
  expect seen.count(patch => beneath.has(patch.panel)) == 0
}

test "a critic doesn't see the part of the skirt that swings behind their back" {
  critic = Critic { name: "Near", favorite: :ruby, seat: spot(0.0, 0.0), bar: 1 }
  var model = Model.standing(spot(0.65, 0.0))
  model.pose.spin = 1.0
  seen = Sketch.of(Salon { ..small_salon(), critics: [critic] }, critic, model).patches
  expect model.pose.panels().any(panel => panel.center.x < -0.2) and seen.size >= 10
  expect seen.count(patch => patch.panel.center.x < 0.0) == 0
}
