// What becomes of a name or a title that's typed, when something else is pressed next.
import json
import test_tabs { BrowserTab, css }
import ./helpers/keeping { listed, shelf_key }
import ./helpers/on_stage { drag }
import ./helpers/panel {
  arranging, chosen, chosen_place, findings, fitting_marks, marks, placed_by_hand, said,
}
import ./helpers/playing { Pointer, desktop, upright_phone }
import ./rules/place { Place, place }
import ./rules/plan { fitting_copy, with_mark }
import ./rules/shelf { Entry, Shelf }
import ./rules/space { Point, point }

with test_tabs

// The pointer stays where it came down, whatever moves under it.
fn press_once(tab: BrowserTab, target: Str, pointer: Pointer) {
  if pointer == :finger { return tab.tap(target) }
  tab.hover(target)
  tab.pointer_down()
  tab.pointer_up()
}

test "one press on Bruno renames Odile and chooses him" {
  set_time_limit(3m)
  device = each(desktop, upright_phone)
  tab = arranging(device: device)
  tab.type("Name", "Alexandrina")
  press_once(tab, "Bruno", device.pointer)
  expect chosen(tab) == "Bruno" and tab.texts(css(".looks small"))[0] == "Alexandrina"
}

test "Enter takes a name even if the page never heard the last press end" {
  set_time_limit(3m)
  tab = arranging()
  tab.type("Name", "Alexandrina")
  tab.hover("Name")
  tab.pointer_down()
  tab.press("enter")
  expect chosen(tab) == "Alexandrina"
}

// Leaves whatever is going on, and rearranges a kept Fitting Room whose first mark was placed.
fn start_over(tab: BrowserTab, mark: Place) {
  for label in ["Pause", "Leave the show", "Cancel"] {
    if tab.is_visible(label) { tab.click(label) }
  }

  var shelf = Shelf()
  _ = shelf.add(Entry { plan: with_mark(fitting_copy(), 1, mark) }) catch _ { panic("it's full") }
  tab.store(:local, shelf_key, json.encode(shelf))
  tab.click(css(".venues button:last-child"))
  tab.click("Rearrange")
  _ = findings(tab)
}

// With the first of these the show can be begun, and with the second, shades can be suggested.
const good_mark = place(8, 3)
const bad_mark = place(-14, 22)

// All that can be pressed in the panel as it is now. The chosen critic may yet be renamed.
fn controls(tab: BrowserTab) -> List<Text> {
  labels = tab.texts(css(".arranging button:enabled:not(.more *, [aria-pressed=true])"))
  labels + [css(".things [aria-pressed=true]"), "Dais"]
}

test "after typing, one press on any control does just what it would have done after Enter" {
  set_time_limit(10m)
  device = each(desktop, upright_phone)
  tab = arranging(device: device)

  // The widest name wraps the row of critics, and so moves all that's below it.
  for (field, text) in [("Name", "W".repeat(12)), ("Title", "W".repeat(30))] {
    start_over(tab, good_mark)
    presses = controls(tab).map(it => (copy it, good_mark))
    for (target, mark) in presses + [("Suggest shades", bad_mark)] {
      outcomes = [true, false].map(has_entered => {
        start_over(tab, mark)
        tab.type(field, text)
        if has_entered { tab.press("enter") }
        press_once(tab, target, device.pointer)
        tab.screen()
      })

      expect outcomes[0] == outcomes[1]
    }
  }
}

const name_reason = "A name has 1 to 12 characters."

fn is_held_up(tab: BrowserTab) -> Bool {
  ["Save", "Copy link", "Begin the show"].all(label => tab.is_disabled(label))
}

test "a refused name stays through adding, choosing and dragging, until it's mended" {
  set_time_limit(3m)
  tab = arranging()
  expect marks(tab) == fitting_marks
  tab.type("Name", "Bartholomew III")
  tab.click("Add a hedge")
  tab.click("Bruno")
  drag(tab, [point(0.4, 0.8, 0.0), point(1.2, -1.2, 0.0)])
  expect not tab.is_visible("Hedge 1") and marks(tab) == fitting_marks and placed_by_hand(tab) == []
  expect chosen(tab) == "Odile" and tab.value("Name") == "Bartholomew III"
  expect said(tab) == name_reason and is_held_up(tab)

  tab.type("Name", "Bart")
  tab.click("Add a hedge")
  expect chosen(tab) == "Hedge 1" and tab.texts(css(".looks small"))[0] == "Bart"
  tab.click("Save")
  expect listed(tab) == ["My Fitting Room: 4 critics"]
}

test "Remove and Cancel still work while a name is refused" {
  set_time_limit(3m)
  tab = arranging()
  tab.type("Name", "")
  tab.click("Cancel")
  tab.click("Arrange a salon")
  expect tab.value("Name") == "Odile" and tab.is_enabled("Save")
  tab.type("Name", "bruno")
  tab.click("Remove")
  expect not tab.is_visible("Odile") and not said(tab).contains("named")
  tab.click("Save")
  expect listed(tab) == ["My Fitting Room: 3 critics"]
}

test "the last critic can't be removed, so their refused name stays until it's mended" {
  set_time_limit(3m)
  tab = arranging()
  for name in ["Bruno", "Colette", "Anselm"] {
    tab.click(name)
    tab.click("Remove")
  }

  tab.click("Odile")
  tab.type("Name", "Bartholomew III")
  tab.click("Remove")
  expect chosen(tab) == "Odile" and tab.value("Name") == "Bartholomew III"
  expect said(tab) == name_reason and tab.is_disabled("Save")
  tab.type("Name", "  Bart ")
  tab.press("enter")
  expect chosen(tab) == "Bart" and tab.is_enabled("Save")
}

test "with both refused, the name's reason is given, and then the title's" {
  set_time_limit(3m)
  tab = arranging()
  for field in ["Title", "Name"] { tab.type(field, "") }
  tab.click("Bruno")
  expect chosen(tab) == "Odile" and said(tab) == name_reason
  tab.click("Remove")
  expect said(tab) == "A title has 1 to 30 characters." and is_held_up(tab)
}

type Step = shade | press(Text) | nudge(Text) | drag(Point)

test "whatever is pressed or dragged, refused text stays with its reason, and holds the salon up" {
  set_time_limit(5m)
  (field, text, reason) = each(
    ("Name", "Bartholomew III", name_reason),
    ("Name", "Bruno", "Only one critic can be named Bruno."),
    ("Title", " ", "A title has 1 to 30 characters."),
  )
  tab = arranging(device: desktop)
  start_over(tab, bad_mark)
  things = tab.texts(css(".things button"))
  stored = tab.stored(:local, shelf_key)
  tab.type(field, text)

  // The last comes first, since choosing something else takes the critic's controls away.
  presses = controls(tab).reversed().filter(it => it != "Remove" and it != "Cancel")
  steps = [Step.shade]
    + presses.map(it => Step.press(it))
    + things.map(it => Step.nudge(it))
    + [point(-1.4, 2.2, 0.6), point(4.1, 1.6, 0.6), point(2.4, 0.4, 3.4), point(0.4, 0.8, 0.0)].map(
      it => Step.drag(it)
    )

  for step in steps {
    match step {
      :shade => tab.type("Loves", "turquoise")
      :press(target) => tab.click(target)
      :nudge(target) => tab.press_in(target, "left")
      :drag(from) => drag(tab, [from, from - point(0.5, 0.0, 0.0)])
    }

    expect tab.value(field) == text and said(tab) == reason
    expect is_held_up(tab) and tab.stored(:local, shelf_key) == stored
    if field == "Name" {
      expect chosen(tab) == "Odile" and tab.texts(css(".things button")) == things
    }
  }

  // Nothing else was moved on the way.
  if field == "Name" {
    tab.type("Name", "Bart")
    expect placed_by_hand(tab) == []
    for (thing, at) in [("Bruno", ("4.1", "1.6")), ("Chandelier", ("2.4", "0.4"))] {
      tab.click(thing)
      expect chosen_place(tab) == at
    }
  }
}
