import test_tabs { becomes_true, css, role, wait }
import ./draw/sketchbook { check_page, garden_counts, garden_sketches }
import ./helpers/on_stage { click_floor, stage_canvas }
import ./helpers/pixels { rgb_at }
import ./helpers/playing {
  begun, card_of, finished_twirling, in_lobby, longest_show, on_card, save_sketches, show_keys,
  watch,
}
import ./rules/model { Steering }
import ./rules/season { Venue }
import ./rules/show { Show }
import ./rules/space { spot }

with test_tabs

// The same performance, with no page.
fn twirled() -> Show {
  var show = Show(Venue.fitting.salon())
  while not show.is_over() { show.step(Steering { is_twirling: true }) }
  show
}

const score = ".loves, .approval, .stars, .view"

// These figures were worked out by a separate program, with its own geometry and ray casting.
test "the show closes with one sketch from each critic, and their scores" {
  set_time_limit(120s)
  tab = finished_twirling()
  expect tab.texts(css("h3")) == ["Look 1", "Look 2", "Look 3: one instant, 2 seats"]
  expect tab.texts(css("h4"))
    == ["violet", "gold", "turquoise", "gold"].map(it => "Dance frock in {it}")
  expect tab.texts(css(".loves"))
    == ["sapphire", "violet", "turquoise", "ruby"].map(it => "Loves {it}")
  for (name, favorite, share) in [("Odile", 4, 17), ("Bruno", 5, 7), ("Anselm", 6, 24)] {
    swatch = css("{card_of(name)} .swatch:nth-child({favorite})")
    expect (tab.attribute(swatch, "style") else "").starts_with("flex-grow: {share};")
  }

  expect tab.texts(css(".stars")) == ["★★☆☆☆", "☆☆☆☆☆", "★★★★★", "★★★☆☆"]
  turquoise = css(".look:nth-child(3) figure:first-child .swatch:nth-child(3)")
  expect tab.attribute(turquoise, "style") == "flex-grow: 50; background-color: rgb(25, 205, 220);"
  expect tab.texts(css("q"))[1] == "So very far off! Was that gold?"
  expect tab.texts(css("h2")) == ["The critics are divided"]
  expect tab.is_visible("The Fitting Room: 10 of 20 stars, and 1 of 4 critics pleased.")
}

test "the tally adds each critic's stars as they judge" {
  set_time_limit(120s)
  tab = begun()
  tab.set_frame_rate(5)
  tab.key_down("space")
  for (time, stars) in [(10s, 0), (1s, 2), (21s, 2), (2s, 10)] {
    wait(time)
    expect tab.texts(css(".tally")) == ["★ {stars} of 20"]
  }
}

test "one turn that pleases two critics gets an ovation" {
  set_time_limit(120s)
  tab = begun(title: "The Morning Salon")
  tab.set_frame_rate(5)
  click_floor(tab, spot(0.4, -0.8))
  tab.key_down("space")
  wait(32s)
  expect tab.is_visible("An ovation! One turn pleased 2 critics at once.")
  wait(3s)
  expect tab.texts(css("h3")).map(text => text.ends_with("Ovation")) == [false, false, true]
  expect tab.texts(css("h4"))[4..] == ["Dance frock in ruby", "Dance frock in turquoise"]
}

// Lines cross the skirt, so this samples a grid, and needs many exact matches with only this
// critic.
test "each sketch is painted in the very colors that its critic scored" {
  set_time_limit(120s)
  tab = finished_twirling()
  wait(2s)
  sketches = twirled().sketches()
  for sketch in sketches {
    page = role(:img, "{sketch.critic.name}’s sketch")
    var painted = List<(Int, Int, Int)>()
    for x in 85..170 by 12 {
      for y in 138..175 by 9 {
        pixel = tab.color_at(page, F64(x), F64(y))
        painted.push((pixel.r, pixel.g, pixel.b))
      }
    }

    matches =
      sketches.map(other => painted.count(rgb => other.patches.any(it => it.color.rgb() == rgb)))
    own = painted.count(rgb => sketch.patches.any(it => it.color.rgb() == rgb))
    expect own >= 12 and matches.count(count => count * 2 > own) == 1
  }
}

test "each panel is in the color that was scored for it, or is bare paper if it was hidden" {
  set_time_limit(120s)
  tab = begun(title: "The Winter Garden")
  tab.set_frame_rate(5)
  wait(39s)
  var counts = List<(Int, Int)>()
  for sketch in garden_sketches() {
    page = role(:img, "{sketch.critic.name}’s sketch")
    box = tab.bounding_box(page)
    scale = spot(box.width / 240.0, box.height / 270.0)
    counts.push(check_page(sketch, at => rgb_at(tab, page, at * scale)))
  }

  expect counts == garden_counts
}

test "the largest show hangs each of its critics once, under their own look" {
  set_time_limit(120s)
  tab = begun(title: "The Midnight Ball")
  tab.set_frame_rate(5)
  wait(43s)
  looks: List<List<Text>> = [
    ["Vesper", "Kasimir", "Selene"],
    ["Lucian", "Nyx", "Amara"],
    ["Orson", "Leila"],
    ["Stella", "Dmitri", "Esme", "Hugo"],
  ]

  expect tab.count(css("figure")) == 12
  for look, names in looks {
    for place, name in names {
      card = css(".look:nth-child({look + 1}) figure:nth-child({place + 1}) canvas")
      expect tab.name_of(card) == "{name}’s sketch"
    }
  }
}

test "a twirl that's held as the show ends doesn't skip the sketches" {
  set_time_limit(120s)
  tab = finished_twirling()
  tab.key_repeat("space")
  tab.key_up("space")
  tab.press("space")
  expect tab.count(css("figure")) == 4
}

test "no key that's held from the show scrolls the sketches away, and a fresh one does" {
  set_time_limit(120s)
  tab = begun()
  tab.resize(390, 500)
  tab.set_frame_rate(5)
  for key in show_keys { tab.key_down(key) }
  wait(37s)
  top = tab.bounding_box("Encore").y
  for key in show_keys {
    tab.key_repeat(key)
    tab.key_up(key)
    wait(1s)
    expect (key, tab.bounding_box("Encore").y) == (key, top)
  }

  tab.key_down("down")
  wait(1s)
  one_step = tab.bounding_box("Encore").y
  tab.key_repeat("down")
  wait(1s)
  expect tab.bounding_box("Encore").y < one_step < top
}

test "a tap on the floor that comes just as the show ends doesn't throw the sketches away" {
  set_time_limit(120s)
  tab = begun()
  tab.resize(390, 700)
  tab.set_frame_rate(5)
  wait(35s)
  floor = tab.bounding_box(stage_canvas())
  expect becomes_true(2s, () => tab.count(css("figure")) == 4)

  // On a phone, this button appears where the middle of the floor was.
  button = tab.bounding_box("All shows")
  expect button.overlaps(floor)
  wait(200ms)
  tab.finger_down(css("main"), button.x + 20.0, button.y + 20.0)
  tab.finger_up()
  expect tab.count(css("figure")) == 4
}

test "no button takes a click that was meant for the show, and soon afterward they work" {
  set_time_limit(120s)
  tab = begun()
  tab.set_frame_rate(5)
  wait(35s)
  expect becomes_true(2s, () => tab.count(css("figure")) == 4)
  wait(300ms)
  buttons = tab.bounding_boxes(css(".gallery button"))
  expect buttons.size == 4
  for button in buttons {
    tab.point_at(css("main"), button.x + 20.0, button.y + 20.0)
    tab.pointer_down()
    tab.pointer_up()
    expect tab.count(css("figure")) == 4
  }

  wait(500ms)
  tab.click("Encore")
  expect tab.texts(css(".tally")) == ["★ 0 of 20"]
}

test "an encore starts afresh, and the next show waits in the lobby" {
  set_time_limit(120s)
  tab = finished_twirling()
  tab.click("Encore")
  expect tab.texts(css(".tally")) == ["★ 0 of 20"]
  expect tab.attribute("Hold to twirl", "aria-pressed") == "false"
  wait(37s)
  expect tab.texts(css("h2")) == ["Polite applause"] and tab.count(css("figure")) == 4
  tab.click("On to The Morning Salon")
  expect tab.attribute("The Morning Salon", "aria-pressed") == "true"
}

test "the sketches can be saved as one picture" {
  set_time_limit(120s)
  tab = finished_twirling()
  file = save_sketches(tab)
  expect file.name == "sketches-fitting.png" and file.body[1..4] == "PNG".bytes

  // Four cards of 240 by 322 with margins of 24, under a title of 84, all at twice the size.
  expect file.body.be32(16) == 2160 and file.body.be32(20) == 860
}

test "a card gives the approval that its stars come from, and says if the view was poor" {
  set_time_limit(120s)
  tab = in_lobby(title: "The Morning Salon")
  watch(tab, time: longest_show)
  expect on_card(tab, "Felix", score)
    == ["Loves emerald", "Approval 55%", "★★★★☆", "Saw 70% of a good view"]
  expect on_card(tab, "Tomas", score) == ["Loves turquoise", "Approval 10%", "☆☆☆☆☆"]
  expect tab.texts(css(".scale"))
    == ["A neighboring shade counts for a third, and every 13% earns a star."]
}

test "a critic who saw nothing has no approval, and none of a good view" {
  set_time_limit(120s)
  tab = in_lobby(title: "The Winter Garden")
  watch(tab, time: longest_show)
  expect on_card(tab, "Noor", "h4, .approval, .view")
    == ["A dress, presumably", "Approval 0%", "Saw 0% of a good view"]
  expect on_card(tab, "Emeka", "h4, .loves, .approval, .stars")
    == ["Evening gown in emerald", "Loves turquoise", "Approval 35%", "★★☆☆☆"]
}

test "on every card, the stars follow from the figure, and all of it comes from the scored sketch" {
  set_time_limit(120s)
  venue = each(Venue.all)
  tab = in_lobby(title: venue.title)
  watch(tab, time: longest_show)
  var show = Show(venue.salon())
  while not show.is_over() { show.step(Steering {}) }
  for sketch in show.sketches() {
    name = sketch.critic.name
    figure = sketch.approval
    expect (name, on_card(tab, name, ".approval")) == (name, ["Approval {figure}%"])
    stars = min(figure / 13, 5)
    expect (name, on_card(tab, name, ".stars"))
      == (name, ["★".repeat(stars) + "☆".repeat(5 - stars)])

    expect on_card(tab, name, ".loves") == ["Loves {sketch.critic.favorite.label}"]
    seen = sketch.patches.sum(patch => patch.extent)
    expect on_card(tab, name, "figcaption").join("").contains("good view") == (seen < 50_000)
    if seen < 50_000 {
      expect on_card(tab, name, ".view") == ["Saw {seen / 500}% of a good view"]
    }
  }
}

test "a pleased critic who saw more of another shade names both" {
  set_time_limit(120s)
  tab = in_lobby(title: "The Midnight Ball")
  watch(tab, time: longest_show)
  expect tab.has_text(css(".summary"), ": 16 of 60 stars")
  expect on_card(tab, "Amara", "h4, .approval") == ["Evening gown in emerald", "Approval 71%"]
  expect on_card(tab, "Esme", ".approval, .view") == ["Approval 3%", "Saw 99% of a good view"]
  expect on_card(tab, "Stella", "h4, .approval, .stars, q") == [
    "Evening gown in gold and emerald",
    "Approval 59%",
    "★★★★☆",
    "Such emerald! I very nearly smiled.",
  ]
}

test "untouched, each later show has its own total, and the last leads on to no other" {
  set_time_limit(120s)
  (title, total, onward) = each<(Text, Text, List<Text>)>(
    ("The Morning Salon", "5 of 30 stars, and 1 of 6", ["On to The Winter Garden"]),
    ("The Winter Garden", "2 of 35 stars, and 0 of 7", ["On to The Opera Foyer"]),
    ("The Opera Foyer", "9 of 45 stars, and 1 of 9", ["On to The Midnight Ball"]),
    ("The Midnight Ball", "16 of 60 stars, and 3 of 12", []),
  )
  tab = in_lobby(title: title)
  watch(tab, time: longest_show)
  expect tab.texts(css(".summary")) == ["{title}: {total} critics pleased."]
  expect tab.texts(css(".gallery button")) == ["All shows", "Save the sketches", "Encore"] + onward
}
