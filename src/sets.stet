// Lists sets of pipes. Each set keeps its pipes in the order that they're offered in, so two equal
// sets are equal lists.

pub type PipeSet = List<Size>

pub fn subsets(offered: [Size]) -> List<PipeSet> {
  var all: List<PipeSet> = [[]]
  for pipe in offered { all += all.map(set => set + [pipe]) }
  all
}

// The sets that differ from this one by a pipe that's added, dropped or swapped for another.
pub fn neighbors(offered: [Size], set: [Size]) -> List<PipeSet> {
  var all = added_or_dropped(offered, set)
  unused = offered.filter(pipe => not set.has(pipe))
  for dropped in set {
    all += unused.map(added => toggled(offered, set, dropped, added))
  }

  all
}

pub fn added_or_dropped(offered: [Size], set: [Size]) -> List<PipeSet> {
  offered.map(pipe => toggled(offered, set, pipe, pipe))
}

// Drops each of the two pipes if the set has it, and otherwise adds it. They may be the same pipe.
fn toggled(offered: [Size], set: [Size], first: Size, second: Size) -> PipeSet {
  offered.filter(pipe => set.has(pipe) != (pipe == first or pipe == second))
}
