// The changes that a player can make to a salon.
import unicode
import ./color { Shade }
import ./place { Place, from_the_middle, place }
import ./plan { Draft, Guest, Piece, Plan, Refusal, checked, least_gap, look_count }
import ./salon { Furnishing }

// There's one more than a salon can use, so that a thirteenth critic is refused as one too many.
const spare_names = [
  "Celeste", "Gaston", "Ingrid", "Jules", "Mireille", "Nadia", "Oscar", "Priya", "Quentin", "Rosa",
  "Soren", "Thea", "Ugo",
]

// A piece or a guest goes by its position in the draft's list, and a mark by its look.
pub type Thing = entrance | lamp | piece(Int) | guest(Int) | mark(Int)

pub type Change =
  | retitle(Text)
  | move(Thing, Place)
  | add_piece(Furnishing)
  | add_guest
  | remove_piece(Int)
  | remove_guest(Int)
  | replace_guest(Int, Guest)
  | hand_back(look: Int)

pub fn things_in(draft: Draft) -> List<Thing> {
  List.filled_by(draft.guests.size, index => Thing.guest(index))
    + List.filled_by(draft.pieces.size, index => Thing.piece(index))
    + [Thing.entrance, Thing.lamp]
    + draft.looks().map(look => Thing.mark(look))
}

// `marks` has the place of each look's mark, if it has one.
pub fn Thing.place_in(self, draft: Draft, marks: Map<Int, Place>) -> Place? {
  match self {
    :entrance => draft.entrance
    :lamp => draft.lamp
    :piece(index) => draft.pieces[index].at
    :guest(index) => draft.guests[index].seat
    :mark(look) => marks.get(look)
  }
}

pub fn Thing.label_in(self, draft: Draft) -> Text {
  match self {
    :entrance => "Entrance"
    :lamp => "Chandelier"
    :mark(look) => "Mark {look}"
    :guest(index) => draft.guests[index].name
    :piece(index) => {
      kind = draft.pieces[index].kind
      number = draft.pieces[..index].count(it => it.kind == kind) + 1
      if kind == :column { "Column {number}" } else { "Hedge {number}" }
    }
  }
}

// Fails with a Refusal if the salon would then break a rule.
pub fn changed(plan: Plan, change: Change) -> Plan {
  // A placed mark stays put until it's moved, it's handed back, or its look is left empty.
  claim if succeeds {
    every index, before in plan.placed {
      result.placed[index] == match change {
        _ if not result.has_look(index + 1) => none
        :move(:mark(look), to) if look == index + 1 => some(to)
        :hand_back(look) if look == index + 1 => none
        else => before
      }
    }
  }

  // It can go anywhere on the floor, whatever is there, and nothing else moves.
  claim if change is :move(:mark(look), to) and plan.has_look(look) {
    succeeds == (-44 <= to.x <= 44 and -27 <= to.y <= 27)
      and (fails or Draft { ..result, placed: plan.placed } == plan)
  }

  var draft: Draft = plan
  match change {
    :retitle(title) => draft.title = unicode.trim(title)
    :move(:entrance, to) => draft.entrance = to
    :move(:lamp, to) => draft.lamp = to
    :move(:piece(index), to) => draft.pieces[index].at = to
    :move(:guest(index), to) => draft.guests[index].seat = to
    :move(:mark(look), to) => draft.placed[look - 1] = to
    :hand_back(look) => draft.placed[look - 1] = none
    :add_piece(kind) => draft.pieces.push(Piece { kind, at: free_place(plan) })
    :add_guest => draft.guests.push(newcomer(plan))
    :remove_piece(index) => _ = draft.pieces.remove(index)
    :remove_guest(index) => _ = draft.guests.remove(index)
    :replace_guest(index, guest) => draft.guests[index] = Guest {
      ..guest,
      name: unicode.trim(guest.name),
    }
  }

  // A look that loses its last critic forgets its placed mark.
  for look in 1..=look_count {
    if not draft.has_look(look) { draft.placed[look - 1] = none }
  }

  checked(draft)
}

// Why the change would be refused, if it would.
pub fn refusal(plan: Plan, change: Change) -> Text? {
  _ = changed(plan, change) catch refused { return refused.reason }
  none
}

// Something new starts toward the back wall, where it's least in her way.
fn free_place(draft: Draft) -> Place {
  standing = draft.standing()
  from_the_middle(1)
      .filter(at => standing.all(other => at.distance_squared(other) >= least_gap * least_gap))
      .min_by(at => at.distance_squared(place(0, 22)))
    else fail Refusal { reason: "There’s no room left on the floor." }
}

// They join the emptiest look, in the shade that's least worn.
fn newcomer(draft: Draft) -> Guest {
  taken = draft.guests.map(guest => unicode.name_key(guest.name))
  looks = List.filled_by(look_count, index => index + 1)
  Guest {
    name: spare_names.first_where(name => not taken.has(unicode.name_key(name)))
      else panic("twelve critics can't use thirteen names"),
    favorite: Shade.all.min_by(shade => draft.guests.count(it => it.favorite == shade))
      else panic("there are no shades"),
    seat: free_place(draft),
    has_dais: false,
    look: looks.min_by(look => draft.guests.count(it => it.look == look))
      else panic("there are no looks"),
  }
}
