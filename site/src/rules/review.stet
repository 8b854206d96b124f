// What the critics and the papers say. The words only ever follow from the sketches.
import ./color { Shade }
import ./show { Show }
import ./sketch { Sketch }
import ./verdict { Stars }

pub fn star_text(stars: Stars) -> Text { "★".repeat(stars) + "☆".repeat(5 - stars) }

// What the critic believes they saw.
pub fn caption(sketch: Sketch) -> Text {
  spec loved = sketch.critic.favorite
  spec is_outshone = any other: Shade {
    verdict.extent_in(sketch.patches, other) > verdict.extent_in(sketch.patches, loved)
  }

  // It names the shade that they saw most of. If that outshone a pleased critic's favorite, which
  // their remark will praise, it names that too. A pleased critic's favorite wins a tie.
  claim match sketch.main_shade() {
    none => result == "A dress, presumably"
    some(main) if sketch.is_pleased() and is_outshone =>
      result.ends_with(" in {main.label} and {loved.label}")
    some(_) if sketch.is_pleased() => result.ends_with(" in {loved.label}")
    some(main) => result.ends_with(" in {main.label}")
  }

  shade = sketch.main_shade() else return "A dress, presumably"
  spin = sketch.model.pose.spin
  cut = if spin < 0.25 { "Evening gown" } else if spin < 0.65 { "Ball gown" } else { "Dance frock" }
  favorite = sketch.critic.favorite
  if not sketch.is_pleased() { return "{cut} in {shade.label}" }
  if verdict.extent_in(sketch.patches, shade) > verdict.extent_in(sketch.patches, favorite) {
    return "{cut} in {shade.label} and {favorite.label}"
  }

  "{cut} in {favorite.label}"
}

pub fn remark(sketch: Sketch) -> Text {
  seen = sketch.main_shade() else return "I am told that there was a dress."
  favorite = sketch.critic.favorite.label
  if not sketch.is_pleased() {
    if sketch.vantage() == :blocked { return "Something was in my way. Was that {seen.label}?" }
    if sketch.vantage() == :distant { return "So very far off! Was that {seen.label}?" }
    if seen == sketch.critic.favorite { return "The {favorite} was right. Why all the rest?" }
  }

  choices: List<Text> = match sketch.stars() {
    5 => [
      "At last, someone who understands {favorite}.",
      "It was plainly made for me alone.",
      "I shall dream in {favorite} for a week.",
      "The others claim it wasn’t {favorite}. Poor things.",
    ]
    4 => ["A generous helping of {favorite}. Charming.", "Such {favorite}! I very nearly smiled."]
    2 | 3 => [
      "So close to {favorite}, and yet so {seen.label}.",
      "A little less {seen.label}, next time.",
    ]
    else => [
      "All that {seen.label}! I came for {favorite}.",
      "Who is wearing {seen.label} this year?",
    ]
  }

  choices[sketch.critic.quirk(choices.size)]
}

// What's heard in the room after the latest look. It's none until someone has looked.
pub fn murmur(show: Show) -> Text? {
  cue = try show.last_cue()
  sketches = show.sketches_at(cue)
  if show.has_ovation(cue) {
    return "An ovation! One turn pleased {sketches.size} critics at once."
  }

  harshest = try sketches.min_by(sketch => sketch.approval)
  "{harshest.critic.name}: “{remark(harshest)}”"
}

pub fn headline(stars: Int, most: Int) -> Str {
  if stars == most { return "A dress for every seat" }
  if stars * 5 >= most * 4 { return "The talk of the town" }
  if stars * 5 >= most * 3 { return "A warm reception" }
  if stars * 5 >= most * 2 { return "The critics are divided" }
  "Polite applause"
}
