import json
import test_tabs { BrowserTab, becomes_true, css, role, wait }
import ./helpers/keeping { answer, copied_link, listed, no_room, opened, shelf_key }
import ./helpers/on_stage { stage_canvas }
import ./helpers/panel {
  add_at, arranging, chosen, chosen_place, findings, fitting_marks, marks, placed_by_hand, said,
}
import ./helpers/pixels { read_png, rgb_at }
import ./helpers/playing { in_lobby, save_sketches, watch }
import ./rules/marks as search { with_colette_in }
import ./rules/plan { Draft, copy_of, fitting_copy, huddled }
import ./rules/shelf { full_shelf }
import ./rules/space { spot }
import ./rules/suggestion { suggested }

with test_tabs

fn link_to(draft: Draft) -> Text { "/#{link.fragment_for(draft)}" }

fn zoes_salon() -> BrowserTab {
  tab = arranging()
  add_at(tab, "hedge", "-1", "1")
  tab.type("Title", "Zoë & Co. #1?")
  tab
}

test "a link opens the same salon in a fresh browser, and nothing is stored until it's kept" {
  set_time_limit(3m)
  author = zoes_salon()
  address = copied_link(author)
  watch(author)
  approvals = author.texts(css(".approval"))
  author.close()

  friend = opened(address)
  expect friend.texts(css("h2")) == ["Zoë & Co. #1?"]
  watch(friend)
  expect friend.texts(css(".approval")) == approvals and approvals[0] == "Approval 0%"
  expect friend.has_text(css(".summary"), "Zoë & Co. #1?: 1 of 20 stars")
  expect save_sketches(friend).name == "sketches-zoë-co-1.png"
  friend.click("All shows")
  expect friend.stored_keys(:local) == [] and friend.stored_keys(:session) == []
  friend.click("Arrange a salon")
  expect marks(friend) == ["(0.4, 0)", "(0.4, 0.8)", "(0, 0)"]
  friend.click("Cancel")

  friend.click("Keep")
  expect friend.address() == "/" and copied_link(friend) == address
  friend.reload()
  expect listed(friend) == ["Zoë & Co. #1?: ★ 1 of 20"]
}

test "a link from before marks could be placed opens as it did" {
  set_time_limit(3m)
  tab = opened(
    "/#salon=eyJ0aXRsZSI6IlNvbG8iLCJyb29tIjoiZml0dGluZyIsImVudHJhbmNlIjp7IngiOi02LCJ5IjotNH0sImxhbXAiOnsieCI6MjQsInkiOjR9LCJwaWVjZXMiOltdLCJndWVzdHMiOlt7Im5hbWUiOiJPZGlsZSIsImZhdm9yaXRlIjoic2FwcGhpcmUiLCJzZWF0Ijp7IngiOi0xNCwieSI6MjJ9LCJoYXNfZGFpcyI6ZmFsc2UsImxvb2siOjF9XX0.2966613871"
  )
  expect tab.texts(css("h2")) == ["Solo"] and listed(tab) == ["Solo: 1 critic"]
  tab.click("Arrange a salon")
  expect marks(tab) == ["(0, 0)"] and tab.texts(css(".looks small")) == ["Odile"]
  expect not tab.is_visible("Placed by hand") and tab.is_enabled("Begin the show")
}

// The page wrote both of these for one salon, which has a dais, both kinds of furniture and a
// placed mark. Their words mustn't change with the names in the code.
const mine_linked = "/#salon=eyJ0aXRsZSI6Ik1pbmUiLCJyb29tIjoiZml0dGluZyIsImVudHJhbmNlIjp7IngiOi02LCJ5IjotNH0sImxhbXAiOnsieCI6MjQsInkiOjR9LCJwaWVjZXMiOlt7ImtpbmQiOiJ0b3BpYXJ5IiwiYXQiOnsieCI6LTM0LCJ5IjotMjd9fSx7ImtpbmQiOiJjb2x1bW4iLCJhdCI6eyJ4IjozNCwieSI6LTI3fX1dLCJndWVzdHMiOlt7Im5hbWUiOiJPZGlsZSIsImZhdm9yaXRlIjoic2FwcGhpcmUiLCJzZWF0Ijp7IngiOi0xNCwieSI6MjJ9LCJoYXNfZGFpcyI6dHJ1ZSwibG9vayI6MX0seyJuYW1lIjoiQnJ1bm8iLCJmYXZvcml0ZSI6InZpb2xldCIsInNlYXQiOnsieCI6NDEsInkiOjE2fSwiaGFzX2RhaXMiOmZhbHNlLCJsb29rIjoyfSx7Im5hbWUiOiJDb2xldHRlIiwiZmF2b3JpdGUiOiJ0dXJxdW9pc2UiLCJzZWF0Ijp7IngiOi0zMiwieSI6LTJ9LCJoYXNfZGFpcyI6ZmFsc2UsImxvb2siOjN9LHsibmFtZSI6IkFuc2VsbSIsImZhdm9yaXRlIjoicnVieSIsInNlYXQiOnsieCI6MjQsInkiOi0xMH0sImhhc19kYWlzIjpmYWxzZSwibG9vayI6M31dLCJwbGFjZWQiOltudWxsLHsieCI6MTIsInkiOi0xMn0sbnVsbCxudWxsXX0.2586260707"
const mine_stored = `{"entries":[[1,{"plan":{"title":"Mine","room":"fitting","entrance":{"x":-6,"y":-4},"lamp":{"x":24,"y":4},"pieces":[{"kind":"topiary","at":{"x":-34,"y":-27}},{"kind":"column","at":{"x":34,"y":-27}}],"guests":[{"name":"Odile","favorite":"sapphire","seat":{"x":-14,"y":22},"has_dais":true,"look":1},{"name":"Bruno","favorite":"violet","seat":{"x":41,"y":16},"has_dais":false,"look":2},{"name":"Colette","favorite":"turquoise","seat":{"x":-32,"y":-2},"has_dais":false,"look":3},{"name":"Anselm","favorite":"ruby","seat":{"x":24,"y":-10},"has_dais":false,"look":3}],"placed":[null,{"x":12,"y":-12},null,null]},"best":1,"revision":0}]],"next_id":2}`

test "a link that has been shared opens the same salon, and is copied letter for letter" {
  set_time_limit(3m)
  tab = opened(mine_linked)
  expect tab.texts(css("h2")) == ["Mine"] and copied_link(tab) == mine_linked
  tab.click("Arrange a salon")
  expect chosen(tab) == "Odile" and tab.is_checked("Dais")
  for (piece, x) in [("Hedge 1", "-3.4"), ("Column 1", "3.4")] {
    tab.click(piece)
    expect chosen_place(tab) == (x, "-2.7")
  }

  expect findings(tab)[1] == "✕ (1.2, -1.2), band 60% to 75%" and placed_by_hand(tab) == ["Look 2"]
  tab.click("Cancel")
  watch(tab)
  expect tab.texts(css(".approval")) == [2, 2, 24, 1].map(it => "Approval {it}%")
  tab.click("All shows")
  tab.click("Keep")
  expect tab.stored(:local, shelf_key) == mine_stored
}

test "a salon that has been stored is listed with its best, and has the same link" {
  set_time_limit(3m)
  tab = in_lobby()
  tab.store(:local, shelf_key, mine_stored)
  tab.reload()
  expect listed(tab) == ["Mine: ★ 1 of 20"]
  tab.click("Mine")
  expect copied_link(tab) == mine_linked
}

test "a linked salon's best isn't its copy's, and lasts until its link is opened again" {
  set_time_limit(3m)
  tab = opened("/")
  tab.visit(link_to(fitting_copy()))
  watch(tab)
  for label in ["All shows", "Arrange a salon"] { tab.click(label) }
  expect tab.count(css(".best")) == 0
  tab.click("Cancel")
  tab.back()
  expect listed(tab) == ["My Fitting Room: ★ 1 of 20"]
  tab.forward()
  expect listed(tab) == ["My Fitting Room: 4 critics"]
}

test "a link keeps its room, and keeping it twice replaces nothing" {
  set_time_limit(3m)
  tab = opened("/")
  tab.click("The Winter Garden")
  wall = rgb_at(tab, css(".theater canvas:first-child"), spot(20.0, 20.0))
  for _ in 0..2 {
    tab.click("The Fitting Room")
    expect rgb_at(tab, css(".theater canvas:first-child"), spot(20.0, 20.0)) != wall
    tab.visit(link_to(copy_of(:garden)))
    expect rgb_at(tab, css(".theater canvas:first-child"), spot(20.0, 20.0)) == wall
    tab.click("Keep")
  }

  expect listed(tab) == List.filled(2, "My Winter Garden: 7 critics")
}

test "a link with its last third cut off is damaged, and the five shows play as usual" {
  set_time_limit(3m)
  author = zoes_salon()
  address = copied_link(author)
  author.close()
  tab = opened(address[..address.size * 2 / 3])
  expect tab.texts(role(:alert))
    == ["That link is damaged. Ask for it again, or play one of these shows."]
  expect listed(tab) == []
  watch(tab)
  expect tab.has_text(css(".summary"), "The Fitting Room: 1 of 20 stars")
}

test "a link that breaks a rule, or has a look with no mark, says so and can't be begun" {
  set_time_limit(3m)
  tab = opened(link_to(Draft { ..fitting_copy(), title: "" }))
  expect tab.texts(role(:alert))
    == ["That link’s salon breaks a rule. A title has 1 to 30 characters."]
  tab.visit(link_to(with_colette_in(:ruby)))
  wait(5s)
  expect said(tab) == "Look 3 has no chalk mark, so this salon can’t be begun or shared."
  expect tab.is_disabled("Begin the show") and tab.is_disabled("Copy link")
}

test "a salon can't be shared the instant after a change, or while a look has no mark" {
  set_time_limit(3m)
  tab = arranging()
  expect marks(tab) == fitting_marks and tab.is_enabled("Copy link")
  tab.click("Colette")
  tab.type("Loves", "ruby")
  expect tab.is_disabled("Copy link")
  expect marks(tab)[2] == "No mark found" and tab.is_disabled("Copy link")
}

test "with eight kept, a linked salon is refused and stays open, and can be kept once there's room" {
  set_time_limit(3m)
  tab = opened(link_to(fitting_copy()))
  tab.store(:local, shelf_key, json.encode(full_shelf()))
  tab.click("Keep")
  expect said(tab) == no_room and tab.texts(css("h2")) == ["My Fitting Room"]
  expect tab.stored(:local, shelf_key) == json.encode(full_shelf())

  tab.click("Salon 8")
  tab.click("Delete")
  answer(tab, "Delete")
  tab.click("My Fitting Room")
  tab.click("Keep")
  expect listed(tab)[6..] == ["Salon 7: 11 critics", "My Fitting Room: 4 critics"]
}

test "a link that's pasted into the tab doesn't interrupt an arrangement" {
  set_time_limit(3m)
  tab = zoes_salon()
  tab.visit(link_to(copy_of(:opera)))
  expect tab.value("Title") == "Zoë & Co. #1?"
  expect said(tab) == "“My Opera Foyer” is waiting in the list of shows."
  tab.click("Save")
  expect listed(tab) == ["Zoë & Co. #1?: 4 critics", "My Opera Foyer: 9 critics"]
}

test "the widest title and names fit a phone, the gauge and the saved picture" {
  set_time_limit(3m)
  var draft = suggested(huddled(), 3) else panic("there should be a suggestion")
  draft.title = "W".repeat(30)
  for index in 0..4 { draft.guests[index].name = "{"W".repeat(11)}{index}" }
  tab = opened(link_to(draft))
  tab.resize(360, 640)
  expect not tab.overflows_horizontally(css("html, .panel, .venues"))
  tab.click("Arrange a salon")
  expect becomes_true(5s, () => tab.is_enabled("Begin the show"))
  expect not tab.overflows_horizontally(css("html, .panel, .settings"))
  for (width, height) in [(844, 390), (1366, 640), (360, 640)] {
    tab.resize(width, height)
    for label in [stage_canvas(), "Begin the show", "Save", "Copy link", "Cancel"] {
      box = tab.bounding_box(label)
      expect box.y >= 0.0 and box.y + box.height <= F64(height)
    }
  }

  tab.set_frame_rate(5)
  tab.click("Begin the show")
  expect not tab.overflows_horizontally(css("html, .head"))
  wait(15s)
  expect not tab.overflows_horizontally(css("html"))

  // The title is written across the top, and stops short of both edges.
  picture = read_png(save_sketches(tab).body)
  inked =
    List.filled_by(picture.width, x => x).filter(x => picture.at(F64(x), 84.0) != (29, 21, 35))
  expect 40 < inked[0] < 100 and 40 < picture.width - inked[inked.size - 1] < 100
}
