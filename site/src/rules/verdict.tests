import ./sight { swatch }

pub fn patch_of(shade: Shade, extent: Int) -> Patch {
  Patch { panel: swatch(0.0), color: shade.color(), extent }
}

test "the favorite counts in full, the shades next to it a third, and the rest not at all" {
  patches = [patch_of(:ruby, 30_000), patch_of(:gold, 18_000), patch_of(:turquoise, 12_000)]
  expect Shade.all.map(favorite => approval(patches, favorite)) == [46, 16, 20, 6, 16, 60]
}

test "half of a good view earns half the approval" {
  expect approval([patch_of(:ruby, 25_000)], :ruby) == 50
  expect approval([patch_of(:ruby, 50_000)], :ruby) == 100
}

expect approval([], :ruby) == 0

expect [0, 12, 13, 38, 39, 51, 52, 64, 65, 100].map(n => stars_for(n))
  == [0, 0, 1, 2, 3, 3, 4, 4, 5, 5]

expect is_pleased(4) and not is_pleased(3)
