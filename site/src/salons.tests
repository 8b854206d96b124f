import json
import test_tabs { BrowserTab, css, in_row, open_tab, wait }
import ./helpers/keeping { answer, listed, no_room, save_as, shelf_key }
import ./helpers/panel {
  arranging, chosen_place, favorites, fitting_marks, marks, move_to, placed_by_hand, put_mark, said,
}
import ./helpers/playing { in_lobby, watch }
import ./rules/shelf { full_shelf }

with test_tabs

test "a best total outlasts a new title and a canceled move, but not a saved one" {
  set_time_limit(3m)
  tab = arranging()
  tab.click("Save")
  expect listed(tab) == ["My Fitting Room: 4 critics"]
  watch(tab)
  tab.click("All shows")
  expect listed(tab) == ["My Fitting Room: ★ 1 of 20"]
  expect tab.texts(css(".venues small"))[0] == "4 critics"
  expect tab.stored_keys(:local) == [shelf_key]

  tab.click("Rearrange")
  save_as(tab, "Zoë & Co. #1?")
  expect listed(tab) == ["Zoë & Co. #1?: ★ 1 of 20"]
  for (button, note) in [("Cancel", "★ 1 of 20"), ("Save", "4 critics")] {
    tab.click("Rearrange")
    tab.click("Chandelier")
    expect chosen_place(tab) == ("2.4", "0.4")
    move_to(tab, "-2.4", "0.4")
    tab.click(button)
    expect listed(tab) == ["Zoë & Co. #1?: {note}"]
  }

  tab.click("Rearrange")
  expect marks(tab) == ["(-0.4, -0.8)", "(1.6, -1.2)", "No mark found"]
}

test "a new salon that's played first stores nothing until it's saved, and then has its best" {
  set_time_limit(3m)
  tab = arranging()
  watch(tab)
  tab.click("Back to arranging")
  expect tab.is_visible("Best: ★ 1 of 20") and tab.stored_keys(:local) == []
  tab.click("Save")
  expect listed(tab) == ["My Fitting Room: ★ 1 of 20"]

  // A copy of it is another salon, with no best of its own.
  tab.click("Arrange a salon")
  save_as(tab, "Second")
  expect listed(tab) == ["My Fitting Room: ★ 1 of 20", "Second: 4 critics"]
}

test "a new salon has a best only in the layout that was last played, and the next starts with none" {
  set_time_limit(3m)
  tab = arranging()
  watch(tab)
  tab.click("Back to arranging")
  for (label, count) in [("Add a column", 0), ("Remove", 1), ("Add a column", 0)] {
    tab.click(label)
    expect tab.count(css(".best")) == count
  }

  watch(tab)
  tab.click("Back to arranging")
  expect tab.is_visible("Best: ★ 1 of 20")
  tab.click("Remove")
  expect tab.count(css(".best")) == 0
  for label in ["Cancel", "Arrange a salon", "Add a column"] { tab.click(label) }
  expect tab.count(css(".best")) == 0
}

test "playing unsaved changes to a kept salon sets no best, whether they're then saved or not" {
  set_time_limit(3m)
  tab = arranging()
  for label in ["Save", "Rearrange", "Add a column"] { tab.click(label) }
  watch(tab)
  expect tab.has_text(css(".summary"), ": 1 of 20 stars")
  tab.click("Back to arranging")
  expect tab.count(css(".best")) == 0
  tab.click(each("Save", "Cancel"))
  expect listed(tab) == ["My Fitting Room: 4 critics"]
}

test "canceling a new salon goes back to the one that it was copied from" {
  set_time_limit(3m)
  tab = arranging(title: "The Winter Garden")
  save_as(tab, "Mine")
  tab.click("Arrange a salon")
  tab.type("Title", "Other")
  tab.click("Cancel")
  expect listed(tab) == ["Mine: 7 critics"] and tab.attribute("Mine", "aria-pressed") == "true"
}

test "a salon with no mark is saved, is the same after a reload, and can't be begun" {
  set_time_limit(3m)
  tab = arranging()
  tab.click("Colette")
  tab.type("Loves", "ruby")
  tab.click("Save")
  tab.reload()
  tab.click("My Fitting Room")
  expect tab.is_disabled("Begin the show")
  wait(5s)
  expect tab.is_disabled("Begin the show")
  expect said(tab) == "Look 3 has no chalk mark, so this salon can’t be begun or shared."
  tab.click("Rearrange")
  expect favorites(tab) == ["sapphire", "violet", "ruby", "ruby"]
  expect marks(tab) == ["(0, 0)", "(0.4, 0.8)", "No mark found"]
}

test "deleting asks first" {
  set_time_limit(3m)
  tab = arranging()
  tab.click("Save")
  tab.click("Delete")
  expect tab.is_visible("Delete “My Fitting Room”?")
  answer(tab, "Keep it")
  expect listed(tab).size == 1
  tab.click("Delete")
  answer(tab, "Delete")
  expect listed(tab) == [] and tab.attribute("The Fitting Room", "aria-pressed") == "true"
  tab.reload()
  expect listed(tab) == []
}

test "a ninth is refused and stays open until there's room, and one of the eight can be saved" {
  set_time_limit(3m)
  tab = in_lobby()
  tab.store(:local, shelf_key, json.encode(full_shelf()))
  tab.click("Salon 2")
  tab.click("Rearrange")
  save_as(tab, "Second")
  expect listed(tab).size == 8 and listed(tab)[..2] == ["Salon 1: 5 critics", "Second: 6 critics"]

  before = tab.stored(:local, shelf_key)
  tab.click("The Fitting Room")
  tab.click("Arrange a salon")
  save_as(tab, "Ninth")
  expect said(tab) == no_room
    and tab.value("Title") == "Ninth"
    and tab.stored(:local, shelf_key) == before
  tab.click(in_row("Salon 1", "Delete"))
  answer(tab, "Delete")
  tab.click("Save")
  expect listed(tab).size == 8 and listed(tab)[0] == "Second: 6 critics"
  expect listed(tab)[7] == "Ninth: 4 critics"
}

test "three tabs that each save a new salon keep them all" {
  set_time_limit(3m)
  tabs = [arranging(), arranging(), arranging()]
  for number, tab in tabs { tab.type("Title", "Tab {number}") }
  for tab in tabs { tab.click("Save") }
  for tab in tabs {
    expect listed(tab) == [0, 1, 2].map(number => "Tab {number}: 4 critics")
  }
}

test "a save adds to what's stored now, and not to what this tab last heard of" {
  set_time_limit(3m)
  tab = arranging()
  var seven = full_shelf()
  seven.delete(8)
  tab.store(:local, shelf_key, json.encode(seven), is_heard: false)
  tab.click("Save")
  expect listed(tab).size == 8
}

test "a salon that another tab rearranges in mid-show gets no record from that show" {
  set_time_limit(3m)
  (player, other) = (arranging(), open_tab("/"))
  other.set_frame_rate(2)
  expect marks(player) == fitting_marks
  player.click("Save")
  player.set_frame_rate(5)
  player.click("Begin the show")
  other.click("My Fitting Room")
  other.click("Rearrange")
  other.click("Remove")
  other.click("Save")
  wait(36s)
  expect player.has_text(css(".summary"), ": 1 of 20 stars")
  player.click("All shows")
  expect listed(player) == ["My Fitting Room: 3 critics"]
  expect player.attribute("My Fitting Room", "aria-pressed") == "true"

  // Nor does deleting it lose the work of a tab that's rearranging it.
  player.click("Rearrange")
  other.click("Delete")
  answer(other, "Delete")
  save_as(player, "Rescued")
  expect listed(other) == ["Rescued: 3 critics"] and said(player) == "Saved in this browser."
}

const kept_beside = "The salon was changed in another tab, so this one was kept as a new one."

fn rearranging(title: Str) -> BrowserTab {
  tab = in_lobby(title: title)
  tab.click("Rearrange")
  tab
}

// Saves the first tab's salon as "Mine", and returns a second tab that's rearranging it. Since that
// began, the first has placed a mark, saved, and set a best.
fn overtaken_by(first: BrowserTab) -> BrowserTab {
  save_as(first, "Mine")
  first.click("Rearrange")
  second = rearranging("Mine")
  put_mark(first, 2, "1.2", "-1.2")
  first.click("Save")
  second.hide()
  watch(first)
  first.close()
  second.show()
  second
}

test "a save from a second tab leaves what the first saved, and is kept as a new salon" {
  set_time_limit(3m)
  tab = overtaken_by(arranging())
  save_as(tab, "Ours")
  expect listed(tab) == ["Mine: ★ 1 of 20", "Ours: 4 critics"]
  expect said(tab) == kept_beside and tab.attribute("Ours", "aria-pressed") == "true"

  tab.reload()
  expect listed(tab) == ["Mine: ★ 1 of 20", "Ours: 4 critics"]
  for (title, mark, placed) in [("Mine", "(1.2, -1.2)", "Look 2"), ("Ours", "(0.4, 0.8)", "")] {
    tab.click(title)
    tab.click("Rearrange")
    expect marks(tab)[1] == mark and placed_by_hand(tab).join("") == placed
    tab.click("Cancel")
  }
}

test "with eight kept, a second tab's save is refused and stays open until there's room" {
  set_time_limit(3m)
  first = arranging()
  var seven = full_shelf()
  seven.delete(8)
  first.store(:local, shelf_key, json.encode(seven))
  tab = overtaken_by(first)
  before = tab.stored(:local, shelf_key)
  save_as(tab, "Ours")
  expect said(tab) == no_room
    and tab.value("Title") == "Ours"
    and tab.stored(:local, shelf_key) == before

  tab.click(in_row("Salon 1", "Delete"))
  answer(tab, "Delete")
  tab.click("Save")
  expect said(tab) == kept_beside and listed(tab)[6..] == ["Mine: ★ 1 of 20", "Ours: 4 critics"]
}

test "a save leaves a change that this tab never heard of, even on a second try" {
  set_time_limit(3m)
  tab = arranging()
  save_as(tab, "Mine")
  tab.click("Rearrange")
  theirs = (tab.stored(:local, shelf_key) else "").replace("Mine", "Theirs")
  tab.set_storage_full(true)
  save_as(tab, "Ours")
  tab.set_storage_full(false)
  tab.store(:local, shelf_key, theirs, is_heard: false)
  tab.click("Save")
  expect said(tab) == kept_beside and listed(tab) == ["Theirs: 4 critics", "Ours: 4 critics"]
}

test "a save replaces a salon that another tab only played, or saved just as this one does" {
  set_time_limit(3m)
  other = arranging()
  save_as(other, "Mine")
  tab = rearranging("Mine")
  tab.hide()
  watch(other)
  tab.show()
  save_as(tab, "Ours")
  expect said(tab) == "Saved in this browser." and listed(tab) == ["Ours: ★ 1 of 20"]

  other.click("All shows")
  for both in [tab, other] { both.click("Rearrange") }
  for both in [tab, other] { save_as(both, "Agreed") }
  expect said(other) == "Saved in this browser." and listed(other) == ["Agreed: ★ 1 of 20"]
}

test "a salon that the browser won't store stays open, and is kept once when it will" {
  set_time_limit(3m)
  tab = arranging()
  tab.set_storage_full(true)
  for _ in 0..2 {
    tab.click("Save")
    expect said(tab) == "This browser wouldn’t store the salon."
  }

  tab.set_storage_full(false)
  tab.click("Save")
  expect listed(tab) == ["My Fitting Room: 4 critics"]
}

test "salons that can't be read leave the five shows as they were" {
  tab = open_tab("/")
  tab.store(:local, shelf_key, "not json")
  tab.reload()
  expect listed(tab) == [] and tab.is_enabled("Begin the show")
}

// The page wrote this before marks could be placed.
const old_shelf = `{"entries":[[1,{"plan":{"title":"My Fitting Room","room":"fitting","entrance":{"x":-6,"y":-4},"lamp":{"x":24,"y":4},"pieces":[],"guests":[{"name":"Odile","favorite":"sapphire","seat":{"x":-14,"y":22},"has_dais":false,"look":1},{"name":"Bruno","favorite":"violet","seat":{"x":41,"y":16},"has_dais":false,"look":2},{"name":"Colette","favorite":"turquoise","seat":{"x":-32,"y":-2},"has_dais":false,"look":3},{"name":"Anselm","favorite":"ruby","seat":{"x":24,"y":-10},"has_dais":false,"look":3}]},"best":7}]],"next_id":2}`

test "a salon that was kept before marks could be placed has its marks and its best, even saved again" {
  set_time_limit(3m)
  tab = in_lobby()
  tab.store(:local, shelf_key, old_shelf)
  tab.reload()
  expect listed(tab) == ["My Fitting Room: ★ 7 of 20"]
  tab.click("My Fitting Room")
  tab.click("Rearrange")
  expect marks(tab) == fitting_marks and not tab.is_visible("Placed by hand")
  tab.click("Save")
  expect listed(tab) == ["My Fitting Room: ★ 7 of 20"]
}
