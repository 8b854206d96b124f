// What's on the stage: one of the five shows, or a salon of the player's own.
import unicode
import ./marks { Search }
import ./plan { Plan, copy_of }
import ./salon { Salon }
import ./season { Venue }
import ./shelf { Version }
import ./space

// One that's being arranged has the version that it began from, if it's of a kept salon.
pub type Choice = show(Venue) | kept(Int, Plan) | linked(Plan) | arranging(Version?, Plan)

// For one of the five shows, it's a copy.
pub fn Choice.plan(self) -> Plan {
  match self {
    :show(venue) => copy_of(venue)
    :kept(_, plan) | :linked(plan) | :arranging(_, plan) => plan
  }
}

pub fn Choice.title(self) -> Text {
  if self is :show(venue) { venue.title } else { @plan().title }
}

pub fn Choice.room(self) -> Venue {
  if self is :show(venue) { venue } else { @plan().room }
}

// An arranged salon has no chalk marks here.
pub fn Choice.salon(self) -> Salon {
  if self is :show(venue) { venue.salon() } else { @plan().salon() }
}

// The salon with all of its marks, which is none until it can be begun.
pub fn Choice.ready(self, searches: [Search]) -> Salon? {
  // The five shows keep their own marks, whatever has been searched for.
  claim if self is :show(venue) { identical(result, some(venue.salon())) }

  if self is :show(venue) { venue.salon() } else { marks.chalked(@plan(), searches) }
}

// A line for under the stage.
pub fn Choice.advice(self) -> Str {
  if self is :show(venue) { venue.advice } else { Venue.fitting.advice }
}

// What the saved picture is named after.
pub fn Choice.file_name(self) -> Text {
  if self is :show(venue) { return venue.name }
  words = unicode
    .split_where(unicode.lower(@title()), letter => not unicode.is_word_char(letter))
    .filter(word => not word.is_empty())
  if words.is_empty() { "salon" } else { words.join("-") }
}

expect Choice.kept(1, plan.Draft { ..copy_of(:opera), title: "Zoë & Co. #1?" }).file_name()
  == "zoë-co-1"

expect Choice.kept(1, plan.Draft { ..copy_of(:opera), title: "../?" }).file_name() == "salon"
expect Choice.show(:fitting).ready([]).map(it => it.marks[0]) == space.spot(-0.6, 0.0)
