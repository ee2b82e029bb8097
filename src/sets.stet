// Lists sets of pipes. Each set keeps its pipes in the order that they're offered in, so two equal
// sets are equal lists.

pub type PipeSet = List<Size>

pub spec fn has_no_repeats(pipes: [Size]) -> Bool { pipes.all_distinct(pipe => pipe) }

// Whether leaving out some of the offered pipes gives this set.
pub spec fn is_subset(set: [Size], offered: [Size]) -> Bool {
  last = offered.last() else return set.is_empty()
  earlier = offered[..offered.size - 1]
  is_subset(set, earlier) or (set.last() == last and is_subset(set[..set.size - 1], earlier))
}

pub fn subsets(offered: [Size]) -> List<PipeSet> {
  claim every set: PipeSet {
    if is_subset(set, offered) { result.has(set) }
  }

  claim if has_no_repeats(offered) {
    every set in result { has_no_repeats(set) }
  }

  var all: List<PipeSet> = [[]]
  for at, pipe in offered {
    invariant every set in all {
      every used in set { offered[..at].has(used) }
    }

    all += all.map(set => set + [pipe])
  }

  all
}

// Whether `other` is this set with a pipe added, dropped or swapped for another.
pub spec fn is_neighbor(other: [Size], set: [Size], offered: [Size]) -> Bool {
  offered.any(pipe => other == toggled(offered, set, pipe, pipe))
    or set.any(
      dropped => offered.any(
        added => not set.has(added) and other == toggled(offered, set, dropped, added)
      )
    )
}

pub fn neighbors(offered: [Size], set: [Size]) -> List<PipeSet> {
  claim every other: PipeSet {
    if is_neighbor(other, set, offered) { result.has(other) }
  }

  claim if has_no_repeats(offered) {
    every other in result { has_no_repeats(other) }
  }

  var all = added_or_dropped(offered, set)
  unused = offered.filter(pipe => not set.has(pipe))
  for at, dropped in set {
    invariant every pipe in offered { all.has(toggled(offered, set, pipe, pipe)) }
    invariant every earlier in set[..at] {
      every added in unused { all.has(toggled(offered, set, earlier, added)) }
    }

    all += unused.map(added => toggled(offered, set, dropped, added))
  }

  all
}

pub fn added_or_dropped(offered: [Size], set: [Size]) -> List<PipeSet> {
  claim if has_no_repeats(offered) {
    every other in result { has_no_repeats(other) }
  }

  offered.map(pipe => toggled(offered, set, pipe, pipe))
}

// Drops each of the two pipes if the set has it, and otherwise adds it. They may be the same pipe.
fn toggled(offered: [Size], set: [Size], first: Size, second: Size) -> PipeSet {
  claim every pipe in offered {
    (result.has(pipe) != set.has(pipe)) == (pipe == first or pipe == second)
  }

  claim if has_no_repeats(offered) { has_no_repeats(result) }

  offered.filter(pipe => set.has(pipe) != (pipe == first or pipe == second))
}
