expect Color { hue: 0 }.shade() == :gold
expect Color { hue: 59 }.shade() == :gold
expect Color { hue: 60 }.shade() == :emerald
expect Color { hue: 359 }.shade() == :ruby

expect Shade.ruby.color().css() == "rgb(238 40 85)"
expect Color { hue: 330, shine: 0 }.rgb() == (119, 20, 43)
expect Color { hue: 330, shine: 100 }.rgb() == (247, 148, 170)

expect Shade.all.filter(shade => shade.is_next_to(:gold)) == [:emerald, :ruby]
expect Shade.all.filter(shade => shade.is_next_to(:sapphire)) == [:turquoise, :violet]

fn difference(a: Color, b: Color) -> Int {
  (first, second) = (a.rgb(), b.rgb())
  (first.0 - second.0).pow(2) + (first.1 - second.1).pow(2) + (first.2 - second.2).pow(2)
}

test "every hue looks more like the shade that it counts as than like any other" {
  for hue in 0..360 {
    color = Color { hue }

    // On the very edge it's halfway to the next, give or take the rounding.
    if hue % 60 == 0 { continue }
    expect Shade.all.min_by(shade => difference(color, shade.color())) == color.shade()
  }
}
