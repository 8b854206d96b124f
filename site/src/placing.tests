// Marks that are placed by hand.
import test_tabs { BrowserTab, becomes_true, css, in_row, wait }
import ./draw/stage { balcony }
import ./helpers/keeping { copied_link, listed, opened }
import ./helpers/on_stage { click_floor, stage_color }
import ./helpers/panel {
  add_at, arranging, chosen_place, findings, fitting_marks, marks, move_to, placed_by_hand,
  put_mark, said, suggest,
}
import ./helpers/playing { watch }
import ./rules/space { point, spot }

with test_tabs

const fitting_rows: List<Text> = [
  "✕ (0, 0), band 70% to 100%",
  "✕ (0.4, 0.8), band 60% to 80%",
  "✕ (0, 0), band 85% to 100%",
]

fn is_chalked(tab: BrowserTab, x: F64, y: F64) -> Bool {
  stage_color(tab, balcony.project(point(x, y, 0.0))) == (255, 250, 240)
}

test "a mark is typed and nudged, the other rows stay, and the show chalks it there" {
  set_time_limit(3m)
  tab = arranging()
  expect findings(tab) == fitting_rows
  tab.click("Mark 2")
  expect chosen_place(tab) == ("0.4", "0.8") and placed_by_hand(tab) == []
  move_to(tab, "1.2", "-1.2")
  expect tab.texts(css(".finding"))
    == [fitting_rows[0], "✕ (1.2, -1.2), checking…", fitting_rows[2]]
  expect tab.is_disabled("Begin the show") and tab.is_disabled("Copy link")
  expect findings(tab)[1] == "✕ (1.2, -1.2), band 60% to 75%" and placed_by_hand(tab) == ["Look 2"]
  for key in ["right", "up"] { tab.press_in("Mark 2", key) }
  expect findings(tab) == [fitting_rows[0], "✕ (1.3, -1.1), band 60% to 80%", fitting_rows[2]]

  tab.set_frame_rate(5)
  tab.click("Begin the show")
  wait(14.8s)
  expect not is_chalked(tab, 1.3, -1.1)
  wait(600ms)
  expect is_chalked(tab, 1.3, -1.1) and not is_chalked(tab, 0.4, 0.8)
  wait(21s)
  expect tab.texts(css(".approval")) == [10, 2, 24, 1].map(it => "Approval {it}%")
}

test "a placed mark stays when a hedge comes, until the game is let choose" {
  set_time_limit(3m)
  tab = arranging()
  put_mark(tab, 1, "0.8", "0.3")
  add_at(tab, "hedge", "-1", "1")
  expect findings(tab)[0] == "✕ (0.8, 0.3), band 85% to 100%" and placed_by_hand(tab) == ["Look 1"]
  tab.click("Mark 1")
  tab.click("Let the game choose")
  expect findings(tab)[0] == "✕ (0.4, 0), band 65% to 100%" and placed_by_hand(tab) == []
  expect chosen_place(tab) == ("0.4", "0")
}

test "a look that the game found no mark for is given one, which its link brings to a fresh browser" {
  set_time_limit(3m)
  tab = arranging()
  tab.click("Colette")
  tab.type("Loves", "gold")
  expect marks(tab)[2] == "No mark found"
  tab.press_in("Mark 3", "left")
  expect chosen_place(tab) == ("", "")
    and said(tab) == "That mark has no place yet. Type one for it."
  move_to(tab, "-1.9", "-0.3")
  expect findings(tab)[2] == "✕ (-1.9, -0.3), band 60% to 65%" and tab.is_enabled("Begin the show")
  address = copied_link(tab)
  tab.close()

  friend = opened(address)
  expect becomes_true(5s, () => friend.is_enabled("Begin the show"))
  friend.set_frame_rate(5)
  friend.click("Begin the show")
  wait(25s)
  expect not is_chalked(friend, -1.9, -0.3)
  wait(1s)
  expect is_chalked(friend, -1.9, -0.3)
}

test "a canceled mark leaves the best, and a saved one clears it and outlasts a reload" {
  set_time_limit(3m)
  tab = arranging()
  tab.click("Save")
  watch(tab)
  tab.click("All shows")
  for (button, note) in [("Cancel", "★ 1 of 20"), ("Save", "4 critics")] {
    tab.click("Rearrange")
    expect marks(tab) == fitting_marks and placed_by_hand(tab) == []
    put_mark(tab, 3, "-1.2", "-1.2")
    tab.click(button)
    expect listed(tab) == ["My Fitting Room: {note}"]
  }

  tab.reload()
  tab.click("My Fitting Room")
  tab.click("Rearrange")
  expect findings(tab)[2] == "✕ (-1.2, -1.2), band 60% to 75%" and placed_by_hand(tab) == ["Look 3"]
  tab.click("Cancel")

  // The show's own third mark appears at 27 s. She steps aside, or she'd hide it.
  tab.click("The Fitting Room")
  tab.set_frame_rate(5)
  tab.click("Begin the show")
  click_floor(tab, spot(1.5, 1.0))
  wait(26.5s)
  expect not is_chalked(tab, -0.8, 0.4)
  wait(1s)
  expect is_chalked(tab, -0.8, 0.4) and not is_chalked(tab, -1.2, -1.2)
}

test "a look that loses its last critic forgets its placed mark" {
  set_time_limit(3m)
  tab = arranging()
  put_mark(tab, 2, "1.2", "-1.2")
  tab.click("Bruno")
  for look in ["4", "2"] {
    tab.type("Look", look)
    expect placed_by_hand(tab) == []
  }

  expect findings(tab) == fitting_rows
}

test "a mark that a change spoils stays put, and the salon can be saved but not begun or shared" {
  set_time_limit(3m)
  tab = arranging()
  put_mark(tab, 1, "0.84", "0.26")
  move_to(tab, "4.5", "0")
  expect said(tab) == "Everything has to stay on the floor where she can walk."
  expect chosen_place(tab) == ("0.8", "0.3")
  add_at(tab, "column", "0.8", "0.3")
  expect findings(tab)[0] == "✕ (0.8, 0.3) is out of her reach"
    and placed_by_hand(tab) == ["Look 1"]
  expect said(tab) == "Look 1’s mark is out of her reach, so this salon can’t be begun or shared."
  expect tab.is_disabled("Begin the show") and tab.is_disabled("Copy link")
  expect suggest(tab, 1) == "No shades will do at look 1’s mark. Move it, or let the game choose."

  tab.click("Save")
  tab.reload()
  tab.click("My Fitting Room")
  wait(5s)
  expect tab.is_disabled("Begin the show") and tab.is_disabled("Copy link")
  tab.click("Rearrange")
  tab.click("Column 1")
  tab.click("Remove")
  expect findings(tab)[0] == "✕ (0.8, 0.3), band 85% to 100%" and tab.is_enabled("Begin the show")
}

test "a suggestion brightens a placed mark where it is" {
  set_time_limit(3m)
  tab = arranging()
  put_mark(tab, 3, "-1.9", "-0.3")
  expect findings(tab)[2] == "✕ (-1.9, -0.3) has no band two rungs tall"
  expect suggest(tab, 3).starts_with("Colette now loves")
  expect marks(tab)[2] == "(-1.9, -0.3)" and tab.is_enabled("Begin the show")
}

test "the game's mark doesn't wipe out a place that's being typed" {
  set_time_limit(3m)
  tab = arranging()
  tab.click("Mark 2")
  expect chosen_place(tab) == ("", "")
  tab.type("x", "1.2")
  expect marks(tab) == fitting_marks and chosen_place(tab) == ("1.2", "")
}

test "however far a mark is nudged, the others stay, and it can be handed back by itself" {
  set_time_limit(3m)
  tab = arranging()
  put_mark(tab, 3, "-1.2", "-1.2")
  put_mark(tab, 1, "-3", "1")
  for _ in 0..50 {
    _ = findings(tab)
    tab.press_in("Mark 1", "right")
    expect tab.texts(css(".finding"))[1] == fitting_rows[1]
  }

  expect chosen_place(tab) == ("2", "1")
  tab.click(in_row("Look 1", "Let the game choose"))
  expect marks(tab) == ["(0, 0)", "(0.4, 0.8)", "(-1.2, -1.2)"]
    and placed_by_hand(tab) == ["Look 3"]
}
