// Lists sets of parts. Each set keeps its parts in the order that they're offered in, so two equal
// sets are equal lists.

pub type PartSet = List<Size>

pub spec fn has_no_repeats(parts: [Size]) -> Bool { parts.all_distinct(part => part) }

pub spec fn has_each(set: [Size], parts: [Size]) -> Bool {
  every part in parts { set.has(part) }
}

// Whether leaving out some of the offered parts gives this set.
pub spec fn is_subset(set: [Size], offered: [Size]) -> Bool {
  claim if result { has_each(offered, set) }

  last = offered.last() else return set.is_empty()
  earlier = offered[..offered.size - 1]
  is_subset(set, earlier) or (set.last() == last and is_subset(set[..set.size - 1], earlier))
}

// Every set of the offered parts that leaves out none of the `kept` ones.
pub fn subsets(offered: [Size], kept: [Size] = []) -> List<PartSet> {
  claim every set: PartSet {
    if has_no_repeats(offered) and is_subset(set, offered) and has_each(set, kept) {
      result.has(set)
    }
  }

  claim if has_no_repeats(offered) {
    every set in result { has_no_repeats(set) }
  }

  var all: List<PartSet> = [[]]
  for at, part in offered {
    invariant every set in all {
      every used in set { offered[..at].has(used) }
    }

    invariant every set: PartSet {
      if has_no_repeats(offered)
          and is_subset(set, offered[..at])
          and (every used in offered[..at] { not kept.has(used) or set.has(used) }) {
        all.has(set)
      }
    }

    with_part = all.map(set => set + [part])
    if kept.has(part) { all = with_part } else { all += with_part }
  }

  all
}

// Whether `other` is this set with a part added, dropped or swapped for another.
pub spec fn is_neighbor(other: [Size], set: [Size], offered: [Size]) -> Bool {
  offered.any(part => other == toggled(offered, set, part, part))
    or set.any(
      dropped => offered.any(
        added => not set.has(added) and other == toggled(offered, set, dropped, added)
      )
    )
}

pub fn neighbors(offered: [Size], set: [Size]) -> List<PartSet> {
  claim every other: PartSet {
    if is_neighbor(other, set, offered) { result.has(other) }
  }

  claim if has_no_repeats(offered) {
    every other in result { has_no_repeats(other) }
  }

  var all = added_or_dropped(offered, set)
  unused = offered.filter(part => not set.has(part))
  for at, dropped in set {
    invariant every part in offered { all.has(toggled(offered, set, part, part)) }
    invariant every earlier in set[..at] {
      every added in unused { all.has(toggled(offered, set, earlier, added)) }
    }

    all += unused.map(added => toggled(offered, set, dropped, added))
  }

  all
}

pub fn added_or_dropped(offered: [Size], set: [Size]) -> List<PartSet> {
  claim if has_no_repeats(offered) {
    every other in result { has_no_repeats(other) }
  }

  offered.map(part => toggled(offered, set, part, part))
}

// Drops each of the two parts if the set has it, and otherwise adds it. They may be the same part.
fn toggled(offered: [Size], set: [Size], first: Size, second: Size) -> PartSet {
  claim every part in offered {
    (result.has(part) != set.has(part)) == (part == first or part == second)
  }

  claim if has_no_repeats(offered) { has_no_repeats(result) }

  offered.filter(part => set.has(part) != (part == first or part == second))
}
