// All of an arranged salon that a chalk mark or a score depends on.
import ./place { Place }
import ./plan { Draft, Guest, look_count }
import ./salon { Bar, Salon }

// It's everything but the title and the names, so two salons that play alike have the same one.
pub type Layout { nameless: Draft }

pub fn Layout.of(draft: Draft) -> Layout {
  guests = draft.guests.map(guest => Guest { ..guest, name: "" })
  Layout { nameless: Draft { ..draft, title: "", guests } }
}

// All that one look's mark depends on, which leaves out the other looks' marks.
pub fn Layout.for_look(draft: Draft, look: Int) -> Layout {
  var layout = Layout.of(draft)
  layout.nameless.placed = [none; look_count]
  layout.nameless.placed[look - 1] = draft.placed_mark(look)
  layout
}

pub fn Layout.salon(self) -> Salon { @nameless.salon() }
pub fn Layout.bar_of(self, look: Int) -> Bar { @nameless.bar_of(look) }
pub fn Layout.placed_mark(self, look: Int) -> Place? { @nameless.placed_mark(look) }
