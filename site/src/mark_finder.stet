// Searches for an arranged salon's chalk marks, and remembers the latest searches.
import ./background
import ./rules/marks { Search, finding_for }
import ./rules/plan { Plan }

// Enough for every look of every kept salon, and a few changes besides.
const searches_remembered = 48

// The newest comes first.
pub var searches = List<Search>()

// Returns once each of the plan's looks has its answer.
pub fn find_all(plan: Plan) {
  // A drag changes the layout many times a second.
  await sleep(150ms)

  // Remembering one search can push out another of this layout's, so each round asks afresh.
  while plan.looks().first_where(it => finding_for(plan, it, @searches) == :unknown) is some(look) {
    remember(await background.finish(Search(plan, look)))
  }
}

fn remember(search: Search) {
  // A mark that's nudged across the floor mustn't push out the game's own, which are slow to find.
  if is_of_placed_mark(search) {
    @searches.retain(it => it.look != search.look or not is_of_placed_mark(it))
  }

  @searches.insert(0, search)
  @searches.truncate(searches_remembered)
}

fn is_of_placed_mark(search: Search) -> Bool { search.layout.placed_mark(search.look) is not none }
