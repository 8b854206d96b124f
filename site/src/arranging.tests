import test_tabs { css, wait }
import ./draw/circles { Circles }
import ./draw/stage { balcony }
import ./helpers/on_stage { rim_reaches, stage_color }
import ./helpers/panel {
  add_at, arranging, chosen, chosen_place, favorites, findings, fitting_marks, marks, move_to, said,
  suggest,
}
import ./helpers/playing { on_card, watch }
import ./rules/marks as search { mark_for }
import ./rules/plan { huddled }
import ./rules/salon { Salon }
import ./rules/space { point }
import ./rules/suggestion { suggested }

with test_tabs

test "an unchanged copy has marks and moments of its own, and leaves the show's record alone" {
  set_time_limit(3m)
  tab = arranging()
  tab.store(:local, "dress-for-every-seat.records", `{"best_stars":{"fitting":0}}`)
  expect findings(tab)
    == ["✕ (0, 0), band 70% to 100%", "✕ (0.4, 0.8), band 60% to 80%", "✕ (0, 0), band 85% to 100%"]

  tab.set_frame_rate(5)
  tab.click("Begin the show")
  var now = 0s
  for (moment, before, after) in [
    (10.5s, "Odile", "Bruno"),
    (21s, "Bruno", "Colette Anselm"),
    (31.5s, "Colette Anselm", ""),
  ] {
    wait(moment - 100ms - now)
    expect tab.texts(css(".head b")).join(" ") == before
    wait(600ms)
    expect tab.texts(css(".head b")).join(" ") == after
    now = moment + 500ms
  }

  wait(4s)
  expect tab.texts(css(".approval")) == [10, 2, 24, 1].map(it => "Approval {it}%")
  expect tab.is_visible("My Fitting Room: 1 of 20 stars, and 0 of 4 critics pleased.")
  expect tab.texts(css(".gallery button")) == ["Back to arranging", "Save the sketches", "Encore"]
  tab.click("Back to arranging")
  expect marks(tab) == fitting_marks
  tab.click("Cancel")
  expect tab.texts(css(".venues small"))[0] == "★ 0 of 20"
  expect tab.attribute("The Fitting Room", "aria-pressed") == "true"
}

test "a hedge moves the first mark, hides the entrance from Odile, and can't come within 1 m of her" {
  set_time_limit(3m)
  tab = arranging()
  add_at(tab, "hedge", "-0.8", "1.4")
  expect chosen_place(tab) == ("-0.8", "1.4")
  move_to(tab, "-0.8", "1.5")
  expect said(tab) == "Keep at least 1 m between a hedge and Odile."
  expect chosen_place(tab) == ("-0.8", "1.4")

  move_to(tab, "-1.04", "0.96")
  expect chosen_place(tab) == ("-1", "1") and marks(tab) == ["(0.4, 0)", "(0.4, 0.8)", "(0, 0)"]
  watch(tab)
  expect on_card(tab, "Odile", "h4, .view") == ["A dress, presumably", "Saw 0% of a good view"]
}

test "a salon can't be begun the instant after a change, or while a look has no mark" {
  set_time_limit(3m)
  tab = arranging()
  expect marks(tab) == fitting_marks and tab.is_enabled("Begin the show")
  tab.click("Colette")
  tab.type("Loves", "ruby")
  expect tab.is_disabled("Begin the show") and said(tab) == "Looking for the chalk marks…"
  expect marks(tab) == ["(0, 0)", "(0.4, 0.8)", "No mark found"]
    and tab.is_disabled("Begin the show")
  expect said(tab) == "Look 3 has no chalk mark, so this salon can’t be begun or shared."
}

test "a fifth critic can't join a full look or take a name, and refused text has to be mended" {
  set_time_limit(3m)
  tab = arranging()
  for name in ["Odile", "Bruno"] {
    tab.click(name)
    tab.type("Look", "3")
  }

  tab.click("Add a critic")
  tab.type("Look", "3")
  expect said(tab) == "Look 3 can’t have more than 4 critics." and tab.value("Look") == "1"
  tab.type("Name", "Odile")
  tab.press("enter")
  expect said(tab) == "Only one critic can be named Odile."
  expect tab.texts(css(".looks small")) == ["Celeste", "Odile, Bruno, Colette, Anselm"]

  tab.type("Name", "Odile II")
  tab.click("Bruno")
  expect not said(tab).contains("named") and tab.value("Name") == "Bruno"
  expect tab.texts(css(".looks small")) == ["Odile II", "Odile, Bruno, Colette, Anselm"]
}

test "a title that's refused holds up the show, and a new title or name keeps the marks" {
  set_time_limit(3m)
  tab = arranging()
  expect marks(tab) == fitting_marks
  tab.type("Title", "x".repeat(31))
  expect said(tab) == "A title has 1 to 30 characters." and tab.is_disabled("Begin the show")
  tab.type("Title", "Zoë")
  tab.type("Name", "Zoë")
  tab.click("Begin the show")
  expect tab.texts(css(".head b")) == ["Zoë"]
  tab.click("Pause")
  tab.click("Leave the show")
  expect tab.value("Title") == "Zoë" and tab.is_enabled("Begin the show")
}

test "critics and furniture can be removed, but not the last critic" {
  set_time_limit(3m)
  tab = arranging(title: "The Opera Foyer")
  expect tab.value("Title") == "My Opera Foyer" and tab.is_checked("Dais")
  for name in [
    "Column 2", "Aida", "Otto", "Mimi", "Tosca", "Rafael", "Lulu", "Carmen", "Igor", "Norma",
  ] {
    tab.click(name)
    tab.click("Remove")
  }

  expect said(tab) == "A salon has 1 to 12 critics."
  expect tab.texts(css(".things button"))
    == ["Norma", "Column 1", "Entrance", "Chandelier", "Mark 3"]
  expect tab.texts(css(".looks b")) == ["Look 3"]
}

test "with Colette in ruby, a suggestion changes only her shade, and the salon can be begun" {
  set_time_limit(3m)
  tab = arranging()
  expect marks(tab) == fitting_marks and not tab.is_visible("Suggest shades")
  tab.click("Colette")
  tab.type("Loves", "ruby")
  expect suggest(tab, 3) == "Colette now loves turquoise."
  expect favorites(tab) == ["sapphire", "violet", "turquoise", "ruby"]
  expect marks(tab) == fitting_marks and tab.is_enabled("Begin the show")
}

test "walled in she has no marks and no shades will do, until a column goes" {
  set_time_limit(3m)
  tab = arranging()
  tab.click("Entrance")
  move_to(tab, "-4.4", "-2.7")
  for (x, y) in [("-3.4", "-2.7"), ("-3.4", "-1.7"), ("-4.4", "-1.7")] {
    add_at(tab, "column", x, y)
  }

  expect marks(tab) == List.filled(3, "No mark found")
  for look in 1..=3 {
    expect suggest(tab, look) == "No shades will give look {look} a mark. Try moving something."
  }

  expect favorites(tab) == ["sapphire", "violet", "turquoise", "ruby"]
  tab.click("Column 1")
  tab.click("Remove")
  expect marks(tab) == fitting_marks
}

test "four critics in a huddle get three new shades, one look, and four whole circles" {
  set_time_limit(3m)
  tab = arranging()
  for (name, x, y) in [
    ("Odile", "0", "1.6"), ("Bruno", "1", "1.6"), ("Colette", "0", "2.6"), ("Anselm", "1", "2.6"),
  ] {
    tab.click(name)
    move_to(tab, x, y)
    tab.type("Look", "3")
  }

  expect suggest(tab, 3).split('.').list().size == 4
  draft = suggested(huddled(), 3) else panic("there should be a suggestion")
  expect favorites(tab) == draft.guests.map(it => copy it.favorite.name)
    and favorites(tab)[2] == "turquoise"
  mark = mark_for(draft, 3) else panic("there should be a mark")
  expect marks(tab) == [mark.at.label()]

  (width, height) = each((390, 800), (1366, 768))
  tab.resize(width, height)
  tab.set_frame_rate(10)
  tab.click("Begin the show")
  wait(10.4s)

  // The count sits on the first quarter of each rim.
  salon = Salon { ..draft.salon(), marks: [mark.at.spot()] }
  fractions = [0.0, 0.25, 0.375, 0.5, 0.625, 0.75, 0.875]
  for critic in salon.critics {
    expect rim_reaches(tab, critic, fractions, circles: Circles.fitted_to(salon)) == fractions
  }

  expect tab.is_visible("Eyes up in 1")
  wait(4s)
  expect tab.texts(css("h3")) == ["Look 1: one instant, 4 seats"]
}

test "a layout gets its marks again after so many changes that they've been forgotten" {
  set_time_limit(3m)
  tab = arranging()
  expect marks(tab) == fitting_marks

  // Walled in, each search is over at once. Sixteen layouts of three looks fill the memory.
  tab.click("Entrance")
  move_to(tab, "-4.4", "-2.7")
  for (x, y) in [("-3.4", "-2.7"), ("-3.4", "-1.7"), ("-4.4", "-1.7")] {
    add_at(tab, "column", x, y)
  }

  for _ in 0..16 {
    tab.press_in("Chandelier", "left")
    expect marks(tab) == List.filled(3, "No mark found")
  }

  tab.click("Cancel")
  tab.click("Arrange a salon")
  expect marks(tab) == fitting_marks and tab.is_enabled("Begin the show")
}

test "in its show, a salon's own mark is chalked on the floor, and a lone critic is counted as one" {
  set_time_limit(3m)
  tab = arranging()
  for name in ["Odile", "Colette", "Anselm"] {
    tab.click(name)
    tab.click("Remove")
  }

  tab.click("Entrance")
  move_to(tab, "-3", "-2")
  expect marks(tab) == ["(0.4, 0.8)"]
  tab.set_frame_rate(5)
  tab.click("Begin the show")
  mark = balcony.project(point(0.4, 0.8, 0.0))
  wait(4s)
  expect stage_color(tab, mark) != (255, 250, 240)
  wait(1s)
  expect stage_color(tab, mark) == (255, 250, 240)
  wait(10s)
  expect tab.is_visible("My Fitting Room: 0 of 5 stars, and 0 of 1 critic pleased.")
}

test "nothing that someone clicks or presses while arranging breaks the page" {
  set_time_limit(3m)
  arranging().run_random_steps(60)
}

test "a new critic has a spare name, the least worn shade, the emptiest look and a free seat" {
  set_time_limit(3m)
  tab = arranging()
  for (name, shade, look, y) in [
    ("Celeste", "gold", "4", "2.2"), ("Gaston", "emerald", "1", "1.2"),
  ] {
    tab.click("Add a critic")
    expect (chosen(tab), tab.value("Loves"), tab.value("Look")) == (name, shade, look)
    expect chosen_place(tab) == ("0", y) and not tab.is_checked("Dais")
  }

  expect marks(tab) == ["(1.2, 1.2)", "(0.8, 0.4)", "(-0.8, 0.8)", "(0.8, 1.2)"]
}

test "a dais moves its own look's mark, which comes back when the dais goes" {
  set_time_limit(3m)
  tab = arranging()
  others = findings(tab)[1..]
  for row in ["✕ (2.8, 1.6), band 70% to 95%", "✕ (0, 0), band 70% to 100%"] {
    tab.click("Dais")
    expect findings(tab)[0] == row and findings(tab)[1..] == others
  }
}

test "a place with a number missing is refused, and the fields go back" {
  set_time_limit(3m)
  tab = arranging()
  move_to(tab, "", "1")
  expect said(tab) == "A place is two numbers, in meters from the middle of the floor."
  expect chosen_place(tab) == ("-1.4", "2.2")
}
