// What becomes of a name or a title that's typed, when something else is pressed next.
import test_tabs { BrowserTab, css }
import ./screens { Pointer, arranging_on }
import ./theater { chosen }

with test_tabs

fn copy_for(pointer: Pointer) -> BrowserTab {
  arranging_on(if pointer == :mouse { 1280 } else { 390 }, 800, pointer).tab
}

// The pointer stays where it came down, whatever moves under it.
fn press(tab: BrowserTab, target: Str, pointer: Pointer) {
  if pointer == :finger { return tab.tap(target) }
  tab.hover(target)
  tab.pointer_down()
  tab.pointer_up()
}

test "one press on Bruno renames Odile and chooses him" {
  set_time_limit(3m)
  pointer = each(Pointer.all)
  tab = copy_for(pointer)
  tab.type("Name", "Alexandrina")
  press(tab, "Bruno", pointer)
  expect chosen(tab) == "Bruno" and tab.texts(css(".looks small"))[0] == "Alexandrina"
}
