// Opening the page, playing a show, and reading the gallery.
import test_tabs { BrowserTab, TestFile, becomes_true, css, open_blank_tab, wait }
import ../rules/space { spot }

// Every key that does something during a show.
pub const show_keys = ["space", "up", "down", "left", "right", "w", "a", "s", "d"]

// The Winter Garden's first chalk mark, which appears at 4.5 s.
pub const garden_mark = spot(0.4, -0.4)

pub type Pointer = mouse | finger
pub data Device { width: Int, height: Int, pointer: Pointer }

pub const desktop = Device { width: 1280, height: 800, pointer: :mouse }
pub const upright_phone = Device { width: 390, height: 800, pointer: :finger }

// Opens the page, and chooses a show if it's given one. The clock runs on ticks, so a low frame
// rate plays the same. A test that depends on where things are laid out should name a device.
pub fn in_lobby(title: Str? = none, device: Device? = none) -> BrowserTab {
  tab = open_blank_tab()
  if device is some(it) {
    if it.pointer == :finger { tab.add_touch_screen() }
    tab.resize(it.width, it.height)
  }

  tab.set_frame_rate(2)
  tab.visit("/")
  if title is some(label) { tab.click(label) }
  tab
}

pub fn begun(title: Str = "The Fitting Room") -> BrowserTab {
  tab = in_lobby(title: title)
  tab.set_frame_rate(10)
  tab.click("Begin the show")
  tab
}

// The Midnight Ball is over by then.
pub const longest_show = 43s

// Begins whatever is on the stage once it's ready, and touches nothing until the gallery.
pub fn watch(tab: BrowserTab, time: Duration = 36s) {
  expect becomes_true(5s, () => tab.is_enabled("Begin the show"))
  tab.set_frame_rate(5)
  tab.click("Begin the show")
  wait(time)
  tab.set_frame_rate(2)
}

// Plays the Fitting Room without leaving the entrance, at a full spin throughout.
pub fn finished_twirling() -> BrowserTab {
  tab = begun()
  tab.set_frame_rate(5)
  tab.key_down("space")
  wait(37s)
  tab
}

pub fn card_of(name: Str) -> Text { "figure:has([aria-label='{name}’s sketch'])" }

// The lines of text that these parts of one critic's card have, in order.
pub fn on_card(tab: BrowserTab, name: Str, parts: Str) -> List<Text> {
  tab.texts(css("{card_of(name)} :is({parts})"))
}

// The browser encodes a picture in real time, which `becomes_true` doesn't wait for, since it skips
// the page's clock ahead. So this looks again and again, for up to about a real minute.
pub fn save_sketches(tab: BrowserTab) -> TestFile {
  tab.click("Save the sketches")
  for _ in 0..75_000 {
    if not tab.downloads().is_empty() { break }
    wait(10ms)
  }

  expect tab.downloads().size == 1
  tab.downloads()[0]
}
