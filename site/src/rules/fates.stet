// What becomes of the rain on each cell, and how many cells share each fate.

// Where the lists say that water leaves the hem. That's near a tie-down, on either side of it, or
// else further along the edge that one starts.
pub type Outlet = near_tie(Size) | mid_edge(Size)

pub type Fate = outlet(Outlet) | puddle(Size)

// Each item is counted under its own value and no other, and the counts cover them all.
pub spec fn are_counts_of<T: Key>(counts: Map<T, Size>, items: [T]) -> Bool {
  counts.values().sum() == items.size
    and (every item in items { counts.has(item) })
    and every item, count in counts { 0 < count == items.count(other => other == item) }
}

pub fn tally<T: Key + Copy + Owned>(items: [T]) -> Map<T, Size> {
  claim are_counts_of(result, items)

  var counts = Map<T, Size>()
  for at, item in items {
    invariant are_counts_of(counts, items[..at])

    counts.get_or_insert(item, 0) += 1
  }

  counts
}
