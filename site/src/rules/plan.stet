// A salon as a player arranges it, and the rules that it has to keep.
import json { Json }
import unicode
import ./color { Shade }
import ./place { Place }
import ./salon { Bar, Critic, Furnishing, Prop, Salon }
import ./season { Venue }
import ./space { above }

pub const most_critics = 12
pub const most_pieces = 4
pub const look_count = 4
pub const most_in_a_look = 4
const longest_title = 30
const longest_name = 12

// In tenths of a meter.
pub const least_gap = 10

const bars_per_look = 7
const lamp_height = 3.4
const dais_height = 0.8

const off_the_floor = "Everything has to stay on the floor where she can walk."

// These are a Critic and a Prop as the player arranges them. A piece is a piece of furniture.
pub data Guest is Json { name: Text, favorite: Shade, seat: Place, has_dais: Bool, look: Int }
pub data Piece is Json { kind: Furnishing, at: Place }

// What's asked for, by a change or a link. It may break the rules.
pub data Draft is Json {
  title: Text,
  room: Venue,
  entrance: Place,
  lamp: Place,
  pieces: List<Piece>,
  guests: List<Guest>,
  // For each look in turn, the chalk mark that was placed by hand. The game chooses the others.
  placed: [Place?; look_count] = [none; look_count],
}

// Only these are ever shown, played, saved or shared.
pub type Plan = Draft where it.fault() is none

pub data Refusal { reason: Text }

pub fn checked(take draft: Draft) -> Plan {
  claim succeeds == keeps_the_rules(draft)
  claim if succeeds { identical(result, draft) }

  if draft.fault() is some(reason) { fail Refusal { reason } }
  draft
}

// The rules, written apart from `fault` so that no slip changes both.
pub spec fn keeps_the_rules(draft: Draft) -> Bool {
  standing = [draft.entrance] + draft.pieces.map(it => it.at) + draft.guests.map(it => it.seat)
  1 <= length_of(draft.title) <= 30
    and draft.pieces.size <= 4
    and 1 <= draft.guests.size <= 12
    and (every guest in draft.guests {
      1 <= length_of(guest.name) <= 12
        and 1 <= guest.look <= 4
        and draft.guests.count(it => it.look == guest.look) <= 4
        and draft.guests.count(it => unicode.name_key(it.name) == unicode.name_key(guest.name)) <= 1
    })
    and (every at in standing { -44 <= at.x <= 44 and -27 <= at.y <= 27 })
    and -44 <= draft.lamp.x <= 44
    and -27 <= draft.lamp.y <= 27
    and (every index, mark in draft.placed {
      if mark is some(at) {
        -44 <= at.x <= 44 and -27 <= at.y <= 27 and draft.guests.any(it => it.look == index + 1)
      }
    })
    and every later in 0..standing.size {
      every earlier in 0..later { standing[earlier].distance_squared(standing[later]) >= 100 }
    }
}

// The characters that someone would count. Spaces alone count for none.
fn length_of(text: Str) -> Int {
  if unicode.trim(text).is_empty() { 0 } else { unicode.grapheme_count(text) }
}

// The first rule that it breaks, in a player's words.
pub fn Draft.fault(self) -> Text? {
  claim (result is none) == keeps_the_rules(self)

  if not (1 <= length_of(@title) <= longest_title) {
    return "A title has 1 to {longest_title} characters."
  }

  if @pieces.size > most_pieces {
    return "A salon has at most {most_pieces} hedges and columns."
  }

  if not (1 <= @guests.size <= most_critics) { return "A salon has 1 to {most_critics} critics." }
  for guest in @guests {
    if @fault_of(guest) is some(reason) { return reason }
  }

  for index, mark in @placed {
    at = mark else continue
    if not at.is_on_floor() { return off_the_floor }
    if not @has_look(index + 1) { return "Look {index + 1} has no critics, so it has no mark." }
  }

  standing = @standing()
  if not @lamp.is_on_floor() or not standing.all(at => at.is_on_floor()) { return off_the_floor }

  (earlier, later) = try too_close(standing)
  "Keep at least 1 m between {@name_of(earlier)} and {@name_of(later)}."
}

fn Draft.fault_of(self, guest: Guest) -> Text? {
  if not (1 <= length_of(guest.name) <= longest_name) {
    return "A name has 1 to {longest_name} characters."
  }

  if @guests.count(it => unicode.name_key(it.name) == unicode.name_key(guest.name)) > 1 {
    return "Only one critic can be named {guest.name}."
  }

  if not (1 <= guest.look <= look_count) { return "The looks go from 1 to {look_count}." }
  if @guests.count(it => it.look == guest.look) > most_in_a_look {
    return "Look {guest.look} can’t have more than {most_in_a_look} critics."
  }

  none
}

fn too_close(places: [Place]) -> (Int, Int)? {
  claim (result is none) == every later in 0..places.size {
    every earlier in 0..later { places[earlier].distance_squared(places[later]) >= 100 }
  }

  for later, at in places {
    for earlier, other in places[..later] {
      if other.distance_squared(at) < least_gap * least_gap { return (earlier, later) }
    }
  }

  none
}

// The places of all that has to stay apart.
pub fn Draft.standing(self) -> List<Place> {
  [@entrance] + @pieces.map(piece => piece.at) + @guests.map(guest => guest.seat)
}

// `index` is a position in `standing`.
fn Draft.name_of(self, index: Int) -> Text {
  if index == 0 { return "the entrance" }
  if index <= @pieces.size { return "a {@pieces[index - 1].kind.label}" }
  @guests[index - 1 - @pieces.size].name
}

pub fn copy_of(venue: Venue) -> Plan {
  salon = venue.salon()
  Draft {
    title: venue.title.replace("The ", "My "),
    room: venue,
    entrance: Place.nearest(salon.entrance),
    lamp: Place.nearest(salon.lamp.xy()),
    pieces: salon.props.map(prop => Piece { kind: prop.kind, at: Place.nearest(prop.at) }),
    guests: salon.critics.map(critic => Guest {
      name: critic.name,
      favorite: critic.favorite,
      seat: Place.nearest(critic.seat),
      has_dais: critic.dais > 0.0,
      look: salon.cues().count(bar => bar <= critic.bar),
    }),
  }
}

// The looks that have anyone in them, in order.
pub fn Draft.looks(self) -> List<Int> {
  List.filled_by(look_count, index => index + 1).filter(look => @has_look(look))
}

pub fn Draft.has_look(self, look: Int) -> Bool { @guests.any(it => it.look == look) }

pub fn Draft.placed_mark(self, look: Int) -> Place? { @placed[look - 1] }

pub fn Draft.bar_of(self, look: Int) -> Bar { bars_per_look * @looks().count(it => it <= look) }

// It has no chalk marks yet.
pub fn Draft.salon(self) -> Salon {
  Salon {
    lamp: above(@lamp.spot(), lamp_height),
    entrance: @entrance.spot(),
    critics: @guests.map(guest => Critic {
      name: guest.name,
      favorite: guest.favorite,
      seat: guest.seat.spot(),
      bar: @bar_of(guest.look),
      dais: if guest.has_dais { dais_height } else { 0.0 },
    }),
    props: @pieces.map(piece => Prop { kind: piece.kind, at: piece.at.spot() }),
  }
}
