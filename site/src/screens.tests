// How the arranging panel fits screens of every size.
import json
import random
import test_tabs { BoundingBox, BrowserTab, becomes_true, css, wait }
import ./helpers/keeping { no_room, shelf_key }
import ./helpers/panel { arranging, chosen, chosen_place, findings, marks, put_mark, said }
import ./helpers/playing { Device, Pointer, in_lobby, upright_phone }
import ./rules/color { Shade }
import ./rules/place { half_depth, half_width }
import ./rules/plan { Draft, look_count, scattered }
import ./rules/shelf { Entry, Shelf }

with test_tabs

// A tab with a fresh copy of the Fitting Room, and the size of its window.
data Screen { tab: BrowserTab, width: Int, height: Int }

fn Screen.new(width: Int, height: Int, pointer: Pointer) -> Screen {
  Screen { tab: arranging(device: Device { width, height, pointer }), width, height }
}

fn Screen.resized(self, width: Int, height: Int) -> Screen {
  @tab.resize(width, height)
  @tab.scroll_by(css("h1"), 0.0, -9999.0)
  Screen { tab: @tab, width, height }
}

fn bottom(box: BoundingBox) -> F64 { box.y + box.height }

// How many pixels the inner box sticks out of the outer, on its worst side.
fn overhang(inner: BoundingBox, outer: BoundingBox) -> F64 {
  across = max(outer.x - inner.x, inner.x + inner.width - (outer.x + outer.width))
  max(across, max(outer.y - inner.y, bottom(inner) - bottom(outer)))
}

// Whether it's whole in the window and in the panel.
fn Screen.shows(self, box: BoundingBox) -> Bool {
  window = BoundingBox { x: 0.0, y: 0.0, width: F64(@width), height: F64(@height) }
  overhang(box, window) <= 0.0 and overhang(box, @tab.bounding_box(css(".arranging"))) <= 0.0
}

// Whether every match is whole on the screen as it's scrolled now.
fn Screen.has_in_sight(self, target: Str) -> Bool {
  @tab.bounding_boxes(target).all(box => @shows(box))
}

// The part of the settings that "More below" doesn't cover.
fn Screen.uncovered(self) -> BoundingBox {
  box = @tab.bounding_box(css(".settings"))
  if not @tab.is_visible("More below ↓") { return box }
  BoundingBox { ..box, height: @tab.bounding_box("More below ↓").y - box.y }
}

// Scrolls the settings to the first match, and says whether all of them are then whole at once.
fn Screen.can_show_together(self, target: Str) -> Bool {
  settings = css(".settings")
  top = @tab.bounding_boxes(target).map(box => box.y).min() else panic("nothing matches")
  @tab.scroll_by(settings, 0.0, (top - @tab.bounding_box(settings).y).floor())
  wait(500ms)
  uncovered = @uncovered()

  // Boxes are laid out in fractions of a pixel, and scroll by whole ones.
  @tab.bounding_boxes(target).all(box => overhang(box, uncovered) < 1.0 and @shows(box))
}

// Scrolls whatever is round the foot of the panel to its end.
fn Screen.scroll_to_foot(self) { @tab.scroll_by(css(".notice"), 0.0, 9999.0) }

fn name_and_loves() -> Text { css(".details .field:has(select, [autocomplete])") }

fn give_colette_gold(tab: BrowserTab) {
  tab.click("Colette")
  tab.type("Loves", "gold")
  expect marks(tab)[2] == "No mark found"
}

test "in a narrow window, the panel uses the room, and Name and Loves show at once" {
  set_time_limit(3m)
  small = Screen(640, 600, :mouse)
  expect small.can_show_together(name_and_loves())
  expect small.tab.bounding_box(css(".arranging")).height > 500.0

  half = small.resized(683, 657)
  give_colette_gold(half.tab)
  expect half.has_in_sight("Suggest shades") and half.has_in_sight("Begin the show")
  expect half.can_show_together(name_and_loves())
}

test "on a small phone on its side, a look with no mark can be given one, and the show begun" {
  set_time_limit(3m)
  phone = Screen(568, 320, :finger)
  give_colette_gold(phone.tab)
  expect phone.has_in_sight("Suggest shades") and phone.has_in_sight("Begin the show")
  expect phone.can_show_together(name_and_loves())
  phone.tab.tap("Mark 3")
  phone.tab.type("x", "-1.9")
  phone.tab.type("y", "-0.3")
  phone.tab.tap("Move")
  expect findings(phone.tab)[2] == "✕ (-1.9, -0.3), band 60% to 65%"
  expect phone.can_show_together(css(".looks li:nth-child(3)"))
  phone.tab.tap("Begin the show")
  expect phone.tab.is_visible("Hold to twirl")
}

test "on a phone, with three looks that lack marks, every row and button can be reached" {
  set_time_limit(3m)
  phone = Screen(667, 375, :finger)
  give_colette_gold(phone.tab)
  put_mark(phone.tab, 1, "-1.4", "2.2")
  put_mark(phone.tab, 2, "4.1", "1.6")
  _ = findings(phone.tab)
  expect phone.tab.count("Suggest shades") == 3 and phone.tab.count("Let the game choose") == 2
  expect phone.can_show_together(css("[type=number]"))
  for look in 1..=3 {
    expect phone.can_show_together(css(".looks li:nth-child({look})"))
  }

  expect ["Suggest shades", "Save", "Cancel"].all(label => phone.has_in_sight(label))
  expect phone.resized(390, 800).has_in_sight("Suggest shades")
}

test "on a phone, Suggest shades is in sight, and the panel says that there's more until its end" {
  set_time_limit(3m)
  tab = in_lobby(device: upright_phone)
  phone = Screen { tab, width: upright_phone.width, height: upright_phone.height }
  for label in [
    "The Opera Foyer", "Arrange a salon", "Add a critic", "Add a hedge", "Add a critic",
  ] {
    tab.tap(label)
  }

  expect marks(tab)[3] == "No mark found"
  wait(1s)
  expect [css(".arranging"), "Suggest shades", "More below ↓"].all(it => phone.has_in_sight(it))
  (looks, settings) = (css(".looks"), css(".settings"))
  expect not tab.bounding_box("Suggest shades").overlaps(tab.bounding_box(settings))
  expect bottom(tab.bounding_box(looks)) > bottom(tab.bounding_box(settings))

  for _ in 0..2 { tab.tap("More below ↓") }
  expect becomes_true(5s, () => not tab.is_visible("More below ↓"))
  expect overhang(tab.bounding_box(looks), tab.bounding_box(settings)) <= 0.0
  tab.scroll_by(settings, 0.0, -100.0)
  expect becomes_true(5s, () => tab.is_visible("More below ↓"))
  tab.resize(1920, 1200)
  expect becomes_true(5s, () => not tab.is_visible("More below ↓"))
}

test "with four looks that have no mark, each one's Suggest shades is in sight on any screen" {
  set_time_limit(3m)
  first = Screen(1280, 800, :mouse)
  tab = first.tab
  tab.click("Add a critic")
  for look, (x, y) in [("-1.4", "2.2"), ("4.1", "1.6"), ("-3.2", "-0.2"), ("2.4", "-1")] {
    put_mark(tab, look + 1, x, y)
  }

  _ = findings(tab)
  tab.click("Odile")
  for (width, height) in [(390, 800), (360, 640), (844, 390), (1366, 768)] {
    screen = first.resized(width, height)
    expect tab.count("Suggest shades") == 4
    expect not tab.overflows_horizontally(css("html, .panel, .suggestions"))
    expect screen.has_in_sight("Suggest shades") and screen.has_in_sight("Cancel")
    expect screen.can_show_together(name_and_loves())
  }
}

// All that the panel can hold at once: twelve critics, the widest title and names, four looks with
// placed marks that fail, and eight kept salons to choose one to delete from.
fn fullest_panel(pointer: Pointer) -> Screen {
  var draft: Draft = scattered(1, 12)
  draft.title = "W".repeat(30)
  for index, edit guest in draft.guests {
    guest.name = "{"W".repeat(10)}{index.zero_pad(2)}"
    draft.placed[guest.look - 1] = guest.seat
  }

  var shelf = Shelf()
  for _ in 0..8 {
    _ = shelf.add(Entry { plan: draft }) catch _ { panic("it's full") }
  }

  screen = Screen(1280, 800, pointer)
  screen.tab.store(:local, shelf_key, json.encode(shelf))
  for target in ["Cancel", css(".venues button:last-child"), "Arrange a salon", "Save"] {
    screen.tab.click(target)
  }

  _ = findings(screen.tab)
  expect screen.tab.count("Suggest shades") == 4 and said(screen.tab) == no_room
  screen
}

// The smallest screens, both sides of each change of layout, and others drawn at random.
fn sizes() -> List<(Int, Int)> {
  var rng = random.new(1)
  drawn = List.filled_by(8, turn => {
    (long, short) = (568 + rng.below(800), 320 + rng.below(600))
    if turn % 2 == 0 { (long, short) } else { (short, long) }
  })

  drawn
    + [(568, 320), (320, 568), (1400, 320), (320, 1400), (568, 520), (568, 521)]
    + [(568, 567), (568, 568), (900, 900), (901, 901)]
}

test "on any screen, the fullest panel shows two rows of fields, and all of it can be reached" {
  set_time_limit(5m)
  fullest = fullest_panel(each(Pointer.all))
  parts = css(".settings :is(button, label, .kept li, .looks li > *):not(.more *)")
  foot = css(".suggestions li, .notice, .arranging > .actions > button")
  for (width, height) in sizes() {
    screen = fullest.resized(width, height)
    tab = screen.tab
    expect not tab.overflows_horizontally(css("html, .panel, .settings, .panel button"))
    expect screen.can_show_together(name_and_loves())

    // Whatever fits the uncovered part can be scrolled to, so long as both ends can.
    uncovered = screen.uncovered()
    expect screen.shows(uncovered)
    expect tab.bounding_boxes(parts).all(box => box.height <= uncovered.height)
    expect screen.can_show_together(css(".kept li:first-child"))
    expect screen.can_show_together(css(".looks li:last-child button"))

    // Only a screen that's too short for everything has to be scrolled to the panel's foot.
    if height < (if width > height { 340 } else { 640 }) { screen.scroll_to_foot() }
    expect screen.has_in_sight(foot)
  }
}

// The fields hold this place, and no part of it is cut off or scrolled out of sight.
fn Screen.expect_place(self, x: Str, y: Str) {
  fields = css("[type=number]")
  expect chosen_place(@tab) == (x, y) and @can_show_together(fields)
  expect not @tab.overflows_horizontally(fields)
}

test "on a phone on its side, Colette's and Bruno's places can be read whole" {
  set_time_limit(3m)
  (width, height) = each((844, 390), (568, 320), (667, 375), (915, 412), (932, 430))
  phone = Screen(width, height, :finger)
  phone.tab.tap("Colette")
  phone.expect_place("-3.2", "-0.2")
  phone.tab.tap("Bruno")
  phone.expect_place("4.1", "1.6")
}

test "on a phone on its side, a hedge's place shows whole as it's typed, and after Move" {
  set_time_limit(3m)
  phone = Screen(667, 375, :finger)

  // It lies where "Arrange a salon" did, so a quick tap would be ignored as a double press.
  wait(1s)
  phone.tab.tap("Add a hedge")
  phone.tab.type("x", "-3.4")
  phone.tab.type("y", "-2.7")
  phone.expect_place("-3.4", "-2.7")
  expect phone.tab.is_focused("y")
  phone.tab.tap("Move")
  phone.expect_place("-3.4", "-2.7")
  expect phone.tab.is_visible("Hedge 1")
  phone.tab.tap("Remove")
  expect not phone.tab.is_visible("Hedge 1")
}

test "on the smallest phone, Otto's and a column's places show whole, and so do their buttons" {
  set_time_limit(3m)
  phone = Screen(568, 320, :finger)
  for label in ["Cancel", "The Opera Foyer", "Arrange a salon"] { phone.tab.tap(label) }
  for (label, x, y) in [("Otto", "-4.3", "-0.9"), ("Column 1", "-1.9", "1.9")] {
    phone.tab.tap(label)
    phone.expect_place(x, y)
    expect phone.can_show_together("Move") and phone.can_show_together("Remove")

    // There's room for the whole row on one line.
    expect phone.tab.bounding_box("Move").y == phone.tab.bounding_box("Remove").y
  }
}

test "on an upright phone, or with a mouse, Colette's place can be read whole" {
  set_time_limit(3m)
  (width, height, pointer) =
    each((320, 568, Pointer.finger), (390, 800, :finger), (1280, 500, :mouse), (1280, 800, :mouse))

  screen = Screen(width, height, pointer)
  screen.tab.click("Colette")
  screen.expect_place("-3.2", "-0.2")
}

// How wide a word is in a field's lettering, which is 16 pixels by touch and 14 with a mouse. A
// select can't be asked, so this measures the chosen critic's button, whose lettering is 13.12.
fn width_of(tab: BrowserTab, word: Str, pointer: Pointer) -> F64 {
  name = tab.value("Name")
  widths = ["{word}|", "|", name].map(typed => {
    tab.type("Name", typed)
    tab.press("enter")
    tab.bounding_box(css(".things [aria-pressed=true]")).width
  })

  (widths[0] - widths[1]) / 13.12 * (if pointer == :finger { 16.0 } else { 14.0 })
}

// A select's word starts 7 pixels from its left, and its arrow 21.5 from its right. This leaves 3
// between them.
fn room_in(tab: BrowserTab, select: Str) -> F64 { tab.bounding_box(select).width - 31.5 }

test "Colette's turquoise is whole and clear of its arrow" {
  set_time_limit(3m)
  pointer = each(Pointer.all)
  tab = Screen(1280, 800, pointer).tab
  tab.click("Colette")
  word = width_of(tab, tab.value("Loves"), pointer)
  screens: List<(Int, Int)> = match pointer {
    :finger => [(844, 390), (568, 320), (667, 375), (932, 430), (320, 568), (390, 800)]
    :mouse => [(1280, 500), (1280, 800)]
  }

  for (width, height) in screens {
    tab.resize(width, height)
    expect tab.value("Loves") == "turquoise" and word <= room_in(tab, "Loves")
  }
}

// The tests' browser hides scroll bars, which elsewhere take 15 pixels each. This leaves the fields
// less room than any screen of 568 by 320 does with them.
const as_if_with_scroll_bars = (290, 568)

// The sizes of screen at which a place's number, or anything round it, is cut off.
fn sizes_that_cut_off(tab: BrowserTab) -> List<(Int, Int)> {
  (sizes() + [as_if_with_scroll_bars]).filter(((width, height)) => {
    tab.resize(width, height)
    tab.overflows_horizontally(css(".settings, .details, .details button, [type=number]"))
  })
}

test "on any screen, whatever is chosen, its place shows whole as it's typed, and afterward" {
  set_time_limit(5m)
  tab = Screen(1280, 800, each(Pointer.all)).tab
  wait(1s)
  for label in ["Add a hedge", "Add a column"] { tab.click(label) }
  for (thing, x, y) in [
    ("Odile", "-4.4", "-2.7"),
    ("Hedge 1", "-3.3", "-2.6"),
    ("Column 1", "-2.2", "-2.5"),
    ("Entrance", "-0.8", "-0.9"),
    ("Chandelier", "-1.1", "-1.8"),
    ("Mark 1", "-3.9", "-0.4"),
  ] {
    tab.click(thing)
    tab.type("x", x)
    tab.type("y", y)
    expect sizes_that_cut_off(tab) == [] and tab.is_focused("y")
    tab.click("Move")
    expect sizes_that_cut_off(tab) == [] and chosen(tab) == thing and chosen_place(tab) == (x, y)
  }
}

test "in the narrowest panel, every x and y on the floor shows whole" {
  set_time_limit(5m)
  tab = Screen(568, 320, each(Pointer.all)).tab
  for (field, reach) in [("x", half_width), ("y", half_depth)] {
    for tenths in -reach..=reach {
      tab.type(field, "{F64(tenths) / 10.0}")
      expect not tab.overflows_horizontally(field)
    }
  }
}

test "on any screen, each shade and each look is whole and clear of its arrow" {
  set_time_limit(5m)
  pointer = each(Pointer.all)
  tab = Screen(1280, 800, pointer).tab
  options = Shade.all.map(shade => ("Loves", "{shade.label}"))
    + List.filled_by(look_count, index => ("Look", "{index + 1}"))

  for (select, option) in options {
    tab.type(select, option)
    word = width_of(tab, option, pointer)
    expect tab.value(select) == option and word > 0.0
    for (width, height) in sizes() + [as_if_with_scroll_bars] {
      tab.resize(width, height)
      expect word <= room_in(tab, select)
      expect not tab.overflows_horizontally(css(".settings, .details, .details .field"))
    }
  }
}
