// Working the arranging panel, and reading it.
import test_tabs { BrowserTab, becomes_true, css, in_row }
import ./playing { Device, in_lobby }

pub const fitting_marks: List<Text> = ["(0, 0)", "(0.4, 0.8)", "(0, 0)"]

// A fresh copy of a show, which is the Fitting Room unless another is named.
pub fn arranging(title: Str? = none, device: Device? = none) -> BrowserTab {
  tab = in_lobby(title: title, device: device)
  tab.click("Arrange a salon")
  tab
}

pub fn said(tab: BrowserTab) -> Text { tab.texts(css(".notice")).join("") }

pub fn chosen(tab: BrowserTab) -> Text { tab.texts(css(".things [aria-pressed=true]")).join("") }

pub fn chosen_place(tab: BrowserTab) -> (Text, Text) { (tab.value("x"), tab.value("y")) }

// What each look says, once the search is over.
pub fn findings(tab: BrowserTab) -> List<Text> {
  expect becomes_true(5s, () => not tab.has_text(css(".looks"), "…"))
  tab.texts(css(".finding"))
}

pub fn marks(tab: BrowserTab) -> List<Text> {
  findings(tab).map(text => text.cut_text(", band").0.replace("✕ ", ""))
}

// The looks whose rows say that they were.
pub fn placed_by_hand(tab: BrowserTab) -> List<Text> {
  tab.texts(css(".looks li")).filter(row => row.contains("Placed by hand")).map(row => row[..6])
}

pub fn favorites(tab: BrowserTab) -> List<Text> {
  ["Odile", "Bruno", "Colette", "Anselm"].map(name => {
    tab.click(name)
    tab.value("Loves")
  })
}

pub fn move_to(tab: BrowserTab, x: Str, y: Str) {
  tab.type("x", x)
  tab.type("y", y)
  tab.click("Move")
}

pub fn add_at(tab: BrowserTab, what: Str, x: Str, y: Str) {
  tab.click("Add a {what}")
  move_to(tab, x, y)
}

pub fn put_mark(tab: BrowserTab, look: Int, x: Str, y: Str) {
  tab.click("Mark {look}")
  move_to(tab, x, y)
}

pub fn suggest(tab: BrowserTab, look: Int) -> Text {
  _ = findings(tab)
  tab.click(in_row("Look {look}", "Suggest shades"))
  expect becomes_true(5s, () => not said(tab).starts_with("Trying"))
  said(tab)
}
