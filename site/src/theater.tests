import test_tabs { open_blank_tab, wait }
import ./draw/sketchbook { check_glimpse }
import ./helpers/on_stage { drag, on_screen, point_at, stage_canvas, stage_color }
import ./helpers/panel {
  add_at, arranging, chosen, chosen_place, findings, fitting_marks, marks, move_to, placed_by_hand,
  put_mark, said,
}
import ./rules/model { Model }
import ./rules/place { place }
import ./rules/plan { fitting_copy }
import ./rules/sketch { Sketch }
import ./rules/space { point }

with test_tabs

test "a mouse drags a critic, a hedge, the entrance and the chandelier, or the star under it" {
  set_time_limit(3m)
  tab = arranging()
  add_at(tab, "hedge", "-3", "-2")
  for (from, to, name, coordinates) in [
    (point(4.1, 1.6, 0.6), point(3.02, 2.48, 0.6), "Bruno", ("3", "2.5")),
    (point(-3.0, -2.0, 0.7), point(0.5, -2.4, 0.7), "Hedge 1", ("0.5", "-2.4")),
    (point(-0.6, -0.4, 0.8), point(-1.6, -1.0, 0.8), "Entrance", ("-1.6", "-1")),
    (point(2.4, 0.4, 3.4), point(0.6, 1.0, 3.4), "Chandelier", ("0.6", "1")),
    (point(0.6, 1.0, 0.0), point(-2.4, 0.4, 0.0), "Chandelier", ("-2.4", "0.4")),
  ] {
    drag(tab, [from, to])
    expect (chosen(tab), chosen_place(tab)) == (name, coordinates)
  }

  // The pointer no longer holds anything, and the chandelier is drawn where it was left.
  point_at(tab, point(0.0, 0.0, 0.0))
  wait(1s)
  expect chosen_place(tab) == ("-2.4", "0.4")
  expect stage_color(tab, stage.balcony.project(point(-2.4, 0.4, 3.06))) == (255, 246, 224)
}

test "a drag waits where it's refused, goes on beyond, and slides along the edge of the floor" {
  set_time_limit(3m)
  tab = arranging()
  drag(tab, [point(4.1, 1.6, 0.6), point(0.0, 2.2, 0.6), point(-1.0, 2.2, 0.6)])
  expect chosen_place(tab) == ("0", "2.2")
    and said(tab) == "Keep at least 1 m between Odile and Bruno."
  drag(tab, [point(0.0, 2.2, 0.6), point(-1.4, 2.2, 0.6), point(-3.0, 4.0, 0.6)])
  expect chosen_place(tab) == ("-3", "2.7") and not said(tab).contains("Keep")
}

test "on a phone a finger drags, and an unsteady tap or a second finger moves nothing" {
  set_time_limit(3m)
  tab = arranging()
  tab.resize(390, 800)
  (from, to) = (on_screen(tab, point(2.4, -1.0, 0.6)), on_screen(tab, point(1.0, -2.0, 0.6)))
  tab.finger_down(stage_canvas(), from.x, from.y)
  tab.finger_move(stage_canvas(), from.x, from.y + 2.0)
  expect chosen(tab) == "Anselm" and chosen_place(tab) == ("2.4", "-1")
  tab.finger_down(stage_canvas(), 20.0, 20.0, finger: 2)
  tab.finger_move(stage_canvas(), 60.0, 20.0, finger: 2)
  tab.finger_up(finger: 2)
  expect chosen_place(tab) == ("2.4", "-1")
  tab.finger_move(stage_canvas(), to.x, to.y)
  tab.finger_up()
  expect chosen_place(tab) == ("1", "-2")
}

test "choosing something else ends a drag, even if the dragged thing is chosen again" {
  set_time_limit(3m)
  tab = arranging()
  point_at(tab, point(4.1, 1.6, 0.6))
  tab.pointer_down()
  point_at(tab, point(3.0, 2.5, 0.6))
  for name in ["Odile", "Bruno"] { tab.press_in(name, "enter") }
  point_at(tab, point(2.0, 2.5, 0.6))
  expect chosen(tab) == "Bruno" and chosen_place(tab) == ("3", "2.5")
}

test "the arrow keys move a thing by 0.1 m, from its button or from the stage" {
  set_time_limit(3m)
  tab = arranging()
  tab.press("tab")
  for key in ["right", "right", "right", "up", "up", "down"] { tab.press(key) }
  expect chosen(tab) == "Bruno" and chosen_place(tab) == ("4.4", "1.7")
  tab.press("right")
  expect said(tab) == "Everything has to stay on the floor where she can walk."
  tab.press_in(stage_canvas(), "left")
  tab.press_in("Title", "left")
  expect chosen_place(tab) == ("4.3", "1.7")

  tab.click("Add a column")
  tab.press("down")
  expect chosen(tab) == "Column 1" and chosen_place(tab) == ("0", "2.1")
}

test "the stage shows each look's mark, and a circle follows its critic with the view from there" {
  set_time_limit(3m)
  tab = open_blank_tab()
  tab.set_reduced_motion(true)
  tab.resize(2000, 1300)
  tab.set_frame_rate(2)
  tab.visit("/")
  tab.click("Arrange a salon")
  mark = stage.balcony.project(point(0.4, 0.8, 0.0))
  expect marks(tab)[1] == "(0.4, 0.8)"
  wait(1s)
  expect stage_color(tab, mark) == (255, 250, 240)

  tab.click("Bruno")
  move_to(tab, "-4", "2")
  _ = marks(tab)
  wait(1s)
  expect stage_color(tab, mark) != (255, 250, 240)
  var moved = fitting_copy()
  moved.guests[1].seat = place(-40, 20)
  room = moved.salon()
  glimpse = Sketch.of(room, room.critics[1], Model.standing(room.entrance))
  middle = Circles.fitted_to(room).place_of(room.critics[1]) - spot(0.0, 2.0)
  check_glimpse(glimpse, middle, spot(56.0, 54.0), at => stage_color(tab, at))
}

test "a drag takes the earliest of the marks that coincide, and two looks can share a place" {
  set_time_limit(3m)
  tab = arranging()
  expect marks(tab) == fitting_marks
  tab.click("Mark 3")
  drag(tab, [point(0.0, 0.0, 0.0), point(-0.3, 0.0, 0.0), point(-0.6, 0.0, 0.0)])
  expect findings(tab)[0] == "✕ (-0.6, 0), band 65% to 90%" and marks(tab)[2] == "(0, 0)"
  expect chosen(tab) == "Mark 1" and placed_by_hand(tab) == ["Look 1"]

  for look in [1, 2] { put_mark(tab, look, "0.8", "0.3") }
  expect findings(tab)[..2] == ["✕ (0.8, 0.3), band 85% to 100%", "✕ (0.8, 0.3), band 70% to 85%"]
}

test "a mark that has failed, or is behind her, can be dragged by its ✕ or its label" {
  set_time_limit(3m)
  tab = arranging()
  put_mark(tab, 2, "-0.6", "0")
  drag(tab, [point(-0.6, 0.0, 0.0), point(2.4, -1.0, 0.0)])
  expect findings(tab)[1] == "✕ (2.4, -1) is out of her reach"
  drag(tab, [point(2.4, -1.4, 0.0), point(2.4, -4.0, 0.0)])
  expect chosen(tab) == "Mark 2" and chosen_place(tab) == ("2.4", "-2.7")
  wait(1s)
  expect stage_color(tab, stage.balcony.project(point(2.4, -2.7, 0.0))) == (255, 250, 240)

  // The arrow keys go on from there.
  tab.press("up")
  expect chosen_place(tab) == ("2.4", "-2.6")
}

test "on a phone a tap chooses a mark without placing it, and a finger drags it" {
  set_time_limit(3m)
  tab = arranging()
  tab.resize(390, 800)
  expect marks(tab) == fitting_marks
  (from, to) = (on_screen(tab, point(0.4, 0.8, 0.0)), on_screen(tab, point(1.2, -1.2, 0.0)))
  tab.finger_down(stage_canvas(), from.x, from.y)
  tab.finger_move(stage_canvas(), from.x, from.y + 2.0)
  expect chosen(tab) == "Mark 2" and placed_by_hand(tab) == []
  tab.finger_move(stage_canvas(), to.x, to.y)
  tab.finger_up()
  expect marks(tab) == ["(0, 0)", "(1.2, -1.2)", "(0, 0)"] and placed_by_hand(tab) == ["Look 2"]
}
