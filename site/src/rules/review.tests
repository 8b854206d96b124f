import ./model { Model, Steering }
import ./salon { Critic, Prop, Salon }
import ./season { Venue }
import ./show { small_salon }
import ./sketch { sketch_with }
import ./space { point, spot }

// Under the lamp and at this spin, the dress is turquoise from two and a half meters away.
fn sketched(favorite: Shade, distance: F64 = 2.5, props: [Prop] = []) -> Sketch {
  critic = Critic { name: "H", favorite, seat: spot(distance, 0.0), bar: 1 }
  salon = Salon { lamp: point(0.0, 0.0, 3.4), entrance: spot(0.0, 0.0), critics: [critic], props }
  var model = Model.standing(salon.entrance)
  model.pose.spin = 0.63
  Sketch.of(salon, critic, model)
}

test "the caption names what was seen, whatever the critic wanted" {
  expect caption(sketched(:ruby)) == "Ball gown in turquoise"
}

test "a remark says why the critic felt as they did" {
  expect remark(sketched(:turquoise)) == "At last, someone who understands turquoise."
  expect remark(sketched(:sapphire)) == "So close to sapphire, and yet so turquoise."
  expect remark(sketched(:ruby)) == "All that turquoise! I came for ruby."
  expect remark(sketched(:turquoise, distance: 8.0)) == "So very far off! Was that turquoise?"

  // Half of the skirt is still a good view from close by, but not from further back.
  column = Prop { kind: :column, at: spot(1.5, 0.3) }
  expect sketched(:ruby, props: [column]).vantage() == :clear
  half_hidden = sketched(:ruby, distance: 3.2, props: [column])
  expect remark(half_hidden) == "Something was in my way. Was that turquoise?"
}

test "all over the floor, a pleased critic praises no shade that their caption leaves out" {
  salon = Venue.midnight.salon()
  var with_two = 0
  for critic in salon.critics {
    for step in 0..300 {
      var model = Model.standing(spot(F64(step % 20) * 0.4 - 4.0, F64(step / 20) * 0.3 - 2.0))
      model.pose.spin = F64(step % 7) / 6.0
      sketch = Sketch.of(salon, critic, model)
      named = Shade.all.filter(shade => caption(sketch).contains(shade.label))
      if named.size == 2 { with_two += 1 }
      if sketch.is_pleased() {
        expect Shade.all.all(shade => named.has(shade) or not remark(sketch).contains(shade.label))
      } else {
        expect named.size <= 1
      }
    }
  }

  expect with_two >= 10
}

test "a pleased critic whose favorite ties for the most seen names just the favorite" {
  (loved, other) = each((Shade.gold, Shade.emerald), (Shade.emerald, Shade.gold))
  tied = sketch_with(loved, [(loved, 30_000), (other, 30_000)])
  expect tied.is_pleased() and caption(tied) == "Evening gown in {loved.label}"
  outshone = sketch_with(loved, [(loved, 30_000), (other, 30_001)])
  expect caption(outshone) == "Evening gown in {other.label} and {loved.label}"
}

test "a tie doesn't change the caption of a critic who isn't pleased" {
  tied = [(Shade.gold, 10_000), (Shade.emerald, 10_000)]
  expect not sketch_with(:gold, tied).is_pleased()
  expect caption(sketch_with(:gold, tied)) == caption(sketch_with(:emerald, tied))
}

test "a critic who saw nothing names no shade" {
  hidden = sketched(:ruby, props: [Prop { kind: :column, at: spot(1.9, 0.0) }])
  expect caption(hidden) == "A dress, presumably"
  expect remark(hidden) == "I am told that there was a dress."
}

test "the room hears of an ovation, or else from whoever liked it least" {
  var show = Show(small_salon())
  for tick in 0..179 { show.step(Steering { is_twirling: tick >= 60 }) }
  expect murmur(show) is none
  show.step(Steering {})
  expect murmur(show) == "An ovation! One turn pleased 2 critics at once."

  show = Show(Salon { ..small_salon(), props: [Prop { kind: :column, at: spot(-1.9, 0.0) }] })
  for tick in 0..180 { show.step(Steering { is_twirling: tick >= 60 }) }
  expect murmur(show) == "West: “I am told that there was a dress.”"
}

expect star_text(2) == "★★☆☆☆"
expect headline(20, 20) == "A dress for every seat" and headline(19, 20) == "The talk of the town"
expect headline(16, 20) == "The talk of the town" and headline(15, 20) == "A warm reception"
expect headline(8, 20) == "The critics are divided" and headline(7, 20) == "Polite applause"
