// The search for an arranged salon's chalk marks.
import ./forecast { Stance, rung_count }
import ./job { Job }
import ./passage { Floor }
import ./place { Place, from_the_middle }
import ./plan { Draft }
import ./salon { Salon }
import ./space { spot }

// In tenths of a meter.
const mark_spacing = 4

const least_band = 2

// The rungs from `low` up to `high`, inclusive.
pub data Band { low: Int, high: Int }

pub fn Band.height(self) -> Int { @high - @low + 1 }

// In percent of a full twirl.
pub fn Band.label(self) -> Text {
  "{100 * @low / (rung_count - 1)}% to {100 * @high / (rung_count - 1)}%"
}

pub data Mark { at: Place, band: Band }

// She stands still at this place, before this look.
pub fn standing_at(layout: Draft, look: Int, at: Place) -> Stance {
  salon = layout.salon()
  critics = salon.critics.filter(critic => critic.bar == layout.bar_of(look))
  Stance { salon, critics, at: at.spot(), trail: spot(0.0, 0.0) }
}

// The places that could be a mark, in the order in which they win a tie.
pub fn candidates(layout: Draft) -> List<Place> {
  floor = Floor.of(layout.salon())
  from_the_middle(mark_spacing).filter(at => floor.can_reach(at))
}

// The search for one look's mark.
pub type Search {
  pub readonly layout: Draft,
  pub readonly look: Int,
  pub readonly best: Mark?,
  places: List<Place>,
  tried: Int,
}

pub fn Search.new(layout: Draft, look: Int) -> Search {
  Search { layout, look, best: none, places: candidates(layout), tried: 0 }
}

pub Search is Job {
  fn is_over(self) -> Bool { @tried == @places.size }

  fn try_next(edit self) {
    at = @places.get(@tried) else return
    to_beat = @best.map(mark => mark.band.height()) else (least_band - 1)
    if tallest_band(standing_at(@layout, @look, at), to_beat) is some(band) {
      @best = Mark { at, band }
    }

    @tried += 1
  }
}

// The tallest unbroken bright band, if it has more than `to_beat` rungs.
fn tallest_band(stance: Stance, to_beat: Int) -> Band? {
  var best: Band? = none
  var low = 0, needed = to_beat + 1
  while low + needed <= rung_count {
    // A dark rung rules out every band that starts at or below it here, so the top is tried first.
    if highest_dark(stance, low, low + needed) is some(dark) {
      low = dark + 1
    } else {
      best = Band { low, high: low + needed - 1 }
      needed += 1
    }
  }

  best
}

fn highest_dark(stance: Stance, from: Int, to: Int) -> Int? {
  for index in reverse from..to {
    if not stance.is_bright(index) { return index }
  }

  none
}

pub type Finding = unknown | no_mark | found(Mark)

// Only a finished search of this very layout counts, so a change can't leave an old mark standing.
pub fn finding_for(draft: Draft, look: Int, searches: [Search]) -> Finding {
  layout = draft.layout()
  search = searches.first_where(it => it.look == look and it.layout == layout and it.is_over())
    else return :unknown
  if search.best is some(mark) { :found(mark) } else { :no_mark }
}

// The salon with a mark for each look, if every one has been found.
pub fn chalked(draft: Draft, searches: [Search]) -> Salon? {
  var salon = draft.salon()
  for look in draft.looks() {
    :found(mark) = finding_for(draft, look, searches) else return none
    salon.marks.push(mark.at.spot())
  }

  salon
}

// Why a salon isn't chalked, in a player's words.
pub fn holdup(draft: Draft, searches: [Search]) -> Text {
  look = draft.looks().first_where(it => finding_for(draft, it, searches) == :no_mark)
    else return "Looking for the chalk marks…"
  "Look {look} has no chalk mark, so this salon can’t be begun or shared."
}
