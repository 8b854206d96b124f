// The search for shades that would give a look a chalk mark, or make its placed mark a good one.
import ./color { Shade }
import ./forecast { Stance, headings, rung_count, spin_at }
import ./job { Job }
import ./layout { Layout }
import ./marks { candidates, standing_at }
import ./place { Place }
import ./plan { Draft, Guest, Plan }
import ./verdict { is_pleased, stars_for }

// For each of a look's critics, the shades that they could love and still be pleased.
type Options = List<List<Shade>>

// `shades` has a favorite for each of the look's critics, and is the fewest changes that it has
// found so far.
pub type Suggestion {
  pub readonly layout: Layout,
  pub readonly look: Int,
  pub readonly shades: List<Shade>?,
  changes_to_beat: Int,
  places: List<Place>,
  tried: Int,
}

pub fn Suggestion.new(draft: Draft, look: Int) -> Suggestion {
  layout = Layout.of(draft)
  changes_to_beat = draft.guests.count(guest => guest.look == look) + 1
  Suggestion {
    layout,
    look,
    shades: none,
    changes_to_beat,
    places: candidates(layout, look),
    tried: 0,
  }
}

pub Suggestion is Job {
  fn is_over(self) -> Bool { @tried == @places.size }

  fn try_next(edit self) {
    at = @places.get(@tried) else return
    @try_standing(standing_at(@layout, @look, at))
    @tried += 1
  }
}

fn Suggestion.try_standing(edit self, stance: Stance) {
  any_shade: Options = stance.critics.map(_ => Shade.all)

  // A band has two rungs in a row, so it has an odd one.
  for odd in 1..rung_count - 1 by 2 {
    at_odd = narrowed(copy any_shade, stance, odd, @changes_to_beat) else continue
    for even in [odd - 1, odd + 1] {
      options = narrowed(copy at_odd, stance, even, @changes_to_beat) else continue
      @changes_to_beat = changes_in(options, stance)
      @shades = List.filled_by(options.size, index => {
        favorite = stance.critics[index].favorite
        if options[index].has(favorite) { favorite } else { options[index][0] }
      })
    }
  }
}

// Keeps the shades that please on this rung at every heading. It gives up once a critic has none
// left, or it would take too many changes.
fn narrowed(take options: Options, stance: Stance, rung: Int, changes_to_beat: Int) -> Options? {
  for heading in headings {
    for index, critic in stance.critics {
      // What they see doesn't depend on what they love, so one sketch does for all six shades.
      seen = stance.sketch_at(critic, spin_at(rung), heading).patches
      options[index].retain(shade => is_pleased(stars_for(verdict.approval(seen, shade))))
      if options[index].is_empty() or changes_in(options, stance) >= changes_to_beat { return none }
    }
  }

  options
}

fn changes_in(options: Options, stance: Stance) -> Int {
  var changes = 0
  for index, critic in stance.critics {
    if not options[index].has(critic.favorite) { changes += 1 }
  }

  changes
}

// The salon with the suggested favorites. It's none if no shades will do.
pub fn Suggestion.applied_to(self, original: Plan) -> Draft? {
  require Layout.of(original) == @layout

  // It changes nothing but the favorites of this look's critics.
  claim if result is some(after) {
    Draft { ..after, guests: original.guests } == original
      and after.guests.size == original.guests.size
      and every index, guest in original.guests {
        Guest { ..after.guests[index], favorite: guest.favorite } == guest
          and (guest.look == @look or after.guests[index] == guest)
      }
  }

  shades = try @shades
  guests = List.filled_by(original.guests.size, index => {
    guest = original.guests[index]
    order = original.guests[..index].count(it => it.look == @look)
    if guest.look == @look { Guest { ..guest, favorite: shades[order] } } else { guest }
  })

  Draft { ..original, guests }
}
