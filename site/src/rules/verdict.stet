// How a critic scores what they've seen.
import ./color { Percent, Shade }
import ./sight { Patch }

// What the hanging skirt fills from three and a half meters away.
pub const good_view = 50_000

pub type Stars = Int where 0 <= it <= 5

pub fn extent_of(patches: [Patch]) -> Int { patches.sum(patch => patch.extent) }

pub fn extent_in(patches: [Patch], shade: Shade) -> Int {
  patches.sum(patch => if patch.color.shade() == shade { patch.extent } else { 0 })
}

fn extent_next_to(patches: [Patch], shade: Shade) -> Int {
  patches.sum(patch => if patch.color.shade().is_next_to(shade) { patch.extent } else { 0 })
}

// The share of the view that's in the favorite shade, where the shades next to it count for a
// third. A dress that's far off or half hidden is measured against a good view, and so earns less.
pub fn approval(patches: [Patch], favorite: Shade) -> Percent {
  spec seen = extent_of(patches)
  spec loved = extent_in(patches, favorite)

  // It's the whole percent of the view that they liked, rounded down.
  spec thirds_liked = patches.sum(patch => patch.extent * thirds_for(patch.color.hue, favorite))
  spec view = max(patches.sum(patch => patch.extent), 50_000)
  claim result * 3 * view <= 100 * thirds_liked < (result + 1) * 3 * view

  // Nobody approves of a dress that they couldn't see, or that was nowhere near their shade.
  claim if patches.is_empty() { result == 0 }
  claim if loved == 0 and extent_next_to(patches, favorite) == 0 { result == 0 }

  // A good look at nothing but the favorite gets full approval.
  claim if seen >= good_view and loved == seen { result == 100 }

  // Nobody is pleased unless over a quarter of what they saw was their shade.
  claim if is_pleased(stars_for(result)) { loved * 4 > seen }

  proof counted_once(patches, favorite)
  proof counted_in_thirds(patches, favorite)
  thirds = 3 * extent_in(patches, favorite) + extent_next_to(patches, favorite)
  100 * thirds / (3 * max(extent_of(patches), good_view))
}

// What a hue counts for, in thirds. This goes round the wheel by itself, without the code's
// helpers.
spec fn thirds_for(hue: Int, favorite: Shade) -> Int {
  match (hue / 60 - Int(favorite) + 6) % 6 {
    0 => 3
    1 | 5 => 1
    else => 0
  }
}

proof fn counted_in_thirds(patches: [Patch], favorite: Shade) {
  claim patches.sum(patch => patch.extent * thirds_for(patch.color.hue, favorite))
    == 3 * extent_in(patches, favorite) + extent_next_to(patches, favorite)

  if patches.size > 0 { counted_in_thirds(patches[..patches.size - 1], favorite) }
}

// No patch is both in a shade and next to it.
proof fn counted_once(patches: [Patch], shade: Shade) {
  claim extent_in(patches, shade) + extent_next_to(patches, shade) <= extent_of(patches)

  if patches.size > 0 { counted_once(patches[..patches.size - 1], shade) }
}

pub fn stars_for(approval: Percent) -> Stars { min(approval / 13, 5) }

pub fn is_pleased(stars: Stars) -> Bool { stars >= 4 }
