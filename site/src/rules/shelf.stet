// The salons that are kept in a browser, each with its best total.
import json { Json }
import ./layout { Layout }
import ./plan { Plan, Refusal }

pub const most_kept = 8

// `best` was earned in this very layout. `revision` counts the changes that have been saved, so
// that one shows even if the next undid it.
pub data Entry is Json { plan: Plan, best: Int? = none, revision: Int = 0 }

// A kept salon as it was when someone began to rearrange it.
pub data Version { id: Int, plan: Plan, revision: Int }

// Where a salon was kept. It's beside its original if that had been changed meanwhile, and so was
// left alone.
pub data Saved { id: Int, is_beside_original: Bool = false }

pub fn Entry.best_for(self, plan: Plan) -> Int? {
  if Layout.of(plan) == Layout.of(@plan) { @best } else { none }
}

// A show of some other layout doesn't count, as when another tab has rearranged it meanwhile.
pub fn Entry.record(edit self, played: Plan, stars: Int) {
  claim identical(@plan, old @plan) and @revision == old @revision
  claim @best
    == if Layout.of(played) == Layout.of(@plan) {
      some(max(stars, (old @best) else 0))
    } else {
      old @best
    }

  if Layout.of(played) == Layout.of(@plan) { @best = max(stars, @best else 0) }
}

// An id is never used twice, so a tab can't mistake a new salon for one that has been deleted.
pub type Shelf { pub readonly entries: Map<Int, Entry>, next_id: Int }
  claim @entries.size <= 8
  claim every id, _ in @entries { id < @next_id }
  // A revision goes up just when its salon changes, and never for a best total.
  claim every method {
    every id, before in old @entries {
      if @entries.get(id) is some(after) {
        after.revision == before.revision + (if after.plan == before.plan { 0 } else { 1 })
      }
    }
  }

pub Shelf is Json

pub fn Shelf.new() -> Shelf { Shelf { entries: Map(), next_id: 1 } }

pub fn Shelf.is_full(self) -> Bool { @entries.size >= most_kept }

pub fn Shelf.version_of(self, id: Int) -> Version? {
  entry = try @entries.get(id)
  Version { id, plan: entry.plan, revision: entry.revision }
}

// Returns the new salon's id.
pub fn Shelf.add(edit self, entry: Entry) -> Int {
  claim fails == (old @entries.size == 8)
  claim if fails {
    identical(self, old self)
  } else {
    @entries.get(result) == entry and not (old @entries).has(result)
  }

  // It replaces nothing.
  claim every id, other in old @entries { @entries.get(id) == other }

  if @is_full() {
    fail Refusal { reason: "Up to {most_kept} salons can be kept. Delete one to make room." }
  }

  @entries[@next_id] = entry
  @next_id += 1
  @next_id - 1
}

// A salon that has been changed or deleted meanwhile is kept as a new one.
pub fn Shelf.rearrange(edit self, original: Version, plan: Plan) -> Saved {
  // Nothing that anyone saved is lost, but for the very version that was being rearranged.
  claim every id, entry in old @entries {
    Version { id, plan: entry.plan, revision: entry.revision } == original
      or @entries.get(id) == entry
  }

  claim if succeeds { @entries.get(result.id)?.plan == plan } else { identical(self, old self) }

  spec kept = (old @entries).get(original.id)
  spec replaces = kept is some(it)
    and (it.plan == plan or (it.plan == original.plan and it.revision == original.revision))

  // There's always room to replace one, and only a new title or new names leave it its best.
  claim if replaces and kept is some(before) {
    succeeds
      and result.id == original.id
      and @entries.size == old @entries.size
      and @entries[result.id].best
        == if Layout.of(plan) == Layout.of(before.plan) { before.best } else { none }
  }

  // A best that was earned by other marks doesn't stand.
  claim if succeeds and kept is some(before) and plan.placed != before.plan.placed {
    @entries[result.id].best is none
  }

  // Otherwise it's a new salon with no best, and needs room like any other.
  claim if not replaces {
    fails == (old @entries.size == 8)
      and (fails
        or (@entries.get(result.id) == Entry { plan } and not (old @entries).has(result.id)))
  }

  claim if succeeds {
    result.is_beside_original == (kept is not none and not replaces)
  }

  before = @entries.get(original.id) else return Saved { id: @add(Entry { plan }) }
  if plan == before.plan { return Saved { id: original.id } }
  if @version_of(original.id) != original {
    return Saved { id: @add(Entry { plan }), is_beside_original: true }
  }

  @entries[original.id] = Entry { plan, best: before.best_for(plan), revision: before.revision + 1 }
  Saved { id: original.id }
}

pub fn Shelf.record(edit self, id: Int, played: Plan, stars: Int) {
  claim @entries.size == old @entries.size
  claim every other, entry in old @entries {
    @entries.get(other)?.plan == entry.plan and (other == id or @entries.get(other) == entry)
  }

  if edit @entries.get(id) is some(entry) { entry.record(played, stars) }
}

pub fn Shelf.delete(edit self, id: Int) {
  claim not @entries.has(id)
  claim every other, entry in old @entries { other == id or @entries.get(other) == entry }

  @entries.retain((other, _) => other != id)
}
