// Kept salons, and links to them.
import test_tabs { BrowserTab, becomes_true, css, open_tab }
import ./panel { said }

pub const shelf_key = "dress-for-every-seat.salons"
pub const no_room = "Up to 8 salons can be kept. Delete one to make room."

// The rows after the five shows.
pub fn listed(tab: BrowserTab) -> List<Text> {
  (titles, notes) = (tab.texts(css(".venues .title")), tab.texts(css(".venues small")))
  List.filled_by(titles.size, row => "{titles[row]}: {notes[row]}")[5..]
}

pub fn save_as(tab: BrowserTab, title: Str) {
  tab.type("Title", title)
  tab.click("Save")
}

// Presses a button of the dialog that's open.
pub fn answer(tab: BrowserTab, label: Str) { tab.click(css("dialog button", text: label)) }

// The copied link, from the slash after its site.
pub fn copied_link(tab: BrowserTab) -> Text {
  expect becomes_true(5s, () => tab.is_enabled("Copy link"))
  tab.click("Copy link")
  expect said(tab) == "Link copied."
  (site, fragment) = (tab.copied() else "").cut('#')
  expect site.starts_with("http") and site.ends_with("/")
  "/#{fragment else ""}"
}

// Opens an address in a friend's browser, which has nothing kept.
pub fn opened(address: Str) -> BrowserTab {
  tab = open_tab(address, browser: "friend")
  tab.set_frame_rate(2)
  tab
}
