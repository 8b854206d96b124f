// The search for an arranged salon's chalk marks. One that's placed by hand has to pass the same
// checks as the game's own, so it's a search of just that place.
import ./forecast { Stance, rung_count }
import ./job { Job }
import ./layout { Layout }
import ./passage { Floor }
import ./place { Place, from_the_middle }
import ./plan { Draft }
import ./salon { Salon }
import ./space { spot }

// In tenths of a meter.
const mark_spacing = 4

const least_band = 2

// The rungs from `low` up to `high`, inclusive.
pub data Band { low: Int, high: Int }

pub fn Band.height(self) -> Int { @high - @low + 1 }

// In percent of a full twirl.
pub fn Band.label(self) -> Text {
  "{100 * @low / (rung_count - 1)}% to {100 * @high / (rung_count - 1)}%"
}

pub data Mark { at: Place, band: Band }

// She stands still at this place, before this look.
pub fn standing_at(layout: Layout, look: Int, at: Place) -> Stance {
  salon = layout.salon()
  critics = salon.critics.filter(critic => critic.bar == layout.bar_of(look))
  Stance { salon, critics, at: at.spot(), trail: spot(0.0, 0.0) }
}

// What a mark promises: she can walk to it, and standing there the gauge has this bright band.
pub spec fn is_sound(mark: Mark, layout: Layout, look: Int) -> Bool {
  Floor.of(layout.salon()).can_reach(mark.at)
    and 0 <= mark.band.low < mark.band.high <= 20
    and is_all_bright(standing_at(layout, look, mark.at), mark.band.low, mark.band.high + 1)
}

spec fn is_all_bright(stance: Stance, from: Int, to: Int) -> Bool {
  every index in from..to { stance.is_bright(index) }
}

spec fn has_no_band(stance: Stance, height: Int) -> Bool {
  every from in 0..=21 - height { not is_all_bright(stance, from, from + height) }
}

spec fn is_best_at(mark: Mark, at: Place, layout: Layout, look: Int) -> Bool {
  mark.at == at and has_no_band(standing_at(layout, look, at), mark.band.height() + 1)
}

// The places that could be a mark, in the order in which they win a tie.
pub fn candidates(layout: Layout, look: Int) -> List<Place> {
  claim every at in result { Floor.of(layout.salon()).can_reach(at) }

  floor = Floor.of(layout.salon())
  places: List<Place> = if layout.placed_mark(look) is some(at) {
    [at]
  } else {
    from_the_middle(mark_spacing)
  }

  places.filter(at => floor.can_reach(at))
}

// The search for one look's mark.
pub type Search {
  pub readonly layout: Layout,
  pub readonly look: Int,
  pub readonly best: Mark?,
  places: List<Place>,
  tried: Int,
}
  claim every at in @places { Floor.of(@layout.salon()).can_reach(at) }
  claim if @best is some(mark) { is_sound(mark, @layout, @look) }
  claim if @layout.placed_mark(@look) is some(at) {
    @places == (if Floor.of(@layout.salon()).can_reach(at) { [at] } else { [] }) and match @best {
      some(mark) => @tried == 1 and is_best_at(mark, at, @layout, @look)
      none => @tried == 0 or has_no_band(standing_at(@layout, @look, at), 2)
    }
  }

pub fn Search.new(draft: Draft, look: Int) -> Search {
  layout = Layout.for_look(draft, look)
  Search { layout, look, best: none, places: candidates(layout, look), tried: 0 }
}

pub Search is Job {
  fn is_over(self) -> Bool { @tried == @places.size }

  fn try_next(edit self) {
    at = @places.get(@tried) else return
    to_beat = @best.map(mark => mark.band.height()) else (least_band - 1)
    if tallest_band(standing_at(@layout, @look, at), to_beat) is some(band) {
      @best = Mark { at, band }
    }

    @tried += 1
  }
}

// The tallest unbroken bright band, if it has more than `to_beat` rungs.
fn tallest_band(stance: Stance, to_beat: Int) -> Band? {
  require 0 <= to_beat <= rung_count
  claim if result is some(band) {
    0 <= band.low
      and band.low + to_beat <= band.high <= 20
      and is_all_bright(stance, band.low, band.high + 1)
  }

  // No band is taller, so none is missed.
  claim match result {
    some(band) => has_no_band(stance, band.height() + 1)
    none => has_no_band(stance, to_beat + 1)
  }

  var best: Band? = none
  var low = 0, needed = to_beat + 1
  while low + needed <= rung_count {
    invariant low >= 0 and needed > to_beat
    invariant needed - 1 == (best.map(band => band.height()) else to_beat)

    invariant every from in 0..low { not is_all_bright(stance, from, from + needed) }

    // A dark rung rules out every band that starts at or below it here, so the top is tried first.
    if highest_dark(stance, low, low + needed) is some(dark) {
      low = dark + 1
    } else {
      best = Band { low, high: low + needed - 1 }
      needed += 1
    }
  }

  best
}

fn highest_dark(stance: Stance, from: Int, to: Int) -> Int? {
  claim if result is some(dark) {
    from <= dark < to and not stance.is_bright(dark)
  } else {
    is_all_bright(stance, from, to)
  }

  for index in reverse from..to {
    if not stance.is_bright(index) { return index }
  }

  none
}

// A look whose placed mark fails the checks has `no_mark`.
pub type Finding = unknown | no_mark | found(Mark)

// What the look's row says.
pub fn Finding.label(self, draft: Draft, look: Int) -> Text {
  match (self, draft.placed_mark(look)) {
    (:found(mark), _) => "✕ {mark.at.label()}, band {mark.band.label()}"
    (:unknown, none) => "Looking for a mark…"
    (:unknown, some(at)) => "✕ {at.label()}, checking…"
    (:no_mark, none) => "No mark found"
    (:no_mark, some(at)) => "✕ {at.label()} {flaw(draft, look)}"
  }
}

// What's wrong with a placed mark that has failed.
fn flaw(draft: Draft, look: Int) -> Str {
  if candidates(Layout.of(draft), look).is_empty() {
    "is out of her reach"
  } else {
    "has no band two rungs tall"
  }
}

// Only a finished search of this very layout counts, so a change can't leave an old mark standing.
pub fn finding_for(draft: Draft, look: Int, searches: [Search]) -> Finding {
  claim if result is :found(mark) { is_sound(mark, Layout.of(draft), look) }

  // A placed mark is never traded for another, and only fails if there's no walking or no band.
  claim if draft.placed[look - 1] is some(at) {
    match result {
      :found(mark) => is_best_at(mark, at, Layout.of(draft), look)
      :no_mark => not Floor.of(Layout.of(draft).salon()).can_reach(at)
        or has_no_band(standing_at(Layout.of(draft), look, at), 2)
      :unknown => true
    }
  }

  layout = Layout.for_look(draft, look)
  search = searches.first_where(it => it.look == look and it.layout == layout and it.is_over())
    else return :unknown
  if search.best is some(mark) { :found(mark) } else { :no_mark }
}

// Where each look's ✕ lies while a salon is arranged. A placed one is there even if it has failed.
pub fn places_in(draft: Draft, searches: [Search]) -> Map<Int, Place> {
  var places = Map<Int, Place>()
  for look in draft.looks() {
    if draft.placed_mark(look) is some(at) {
      places[look] = at
    } else if finding_for(draft, look, searches) is :found(mark) {
      places[look] = mark.at
    }
  }

  places
}

// The salon with a mark for each look, if every one has been found.
pub fn chalked(draft: Draft, searches: [Search]) -> Salon? {
  spec looks = draft.looks()
  claim (result is not none)
    == every look in looks { finding_for(draft, look, searches) is :found(_) }
  claim if result is some(ready) {
    identical(ready.critics, draft.salon().critics)
      and ready.marks.size == looks.size
      and every index, look in looks {
        finding_for(draft, look, searches) is :found(mark)
          and identical(ready.marks[index], mark.at.spot())
          and is_sound(mark, Layout.of(draft), look)
      }
  }

  // The show chalks a placed mark just where it was put.
  claim if result is some(ready) {
    every index, look in looks {
      if draft.placed[look - 1] is some(at) { identical(ready.marks[index], at.spot()) }
    }
  }

  var salon = draft.salon()
  for look in draft.looks() {
    :found(mark) = finding_for(draft, look, searches) else return none
    salon.marks.push(mark.at.spot())
  }

  salon
}

// Why a salon isn't chalked, in a player's words.
pub fn holdup(draft: Draft, searches: [Search]) -> Text {
  look = draft.looks().first_where(it => finding_for(draft, it, searches) == :no_mark)
    else return "Looking for the chalk marks…"
  lack = if draft.placed_mark(look) is none {
    " has no chalk mark"
  } else {
    "’s mark {flaw(draft, look)}"
  }

  "Look {look}{lack}, so this salon can’t be begun or shared."
}
