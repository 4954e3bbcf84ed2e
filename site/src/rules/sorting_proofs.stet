part of history

// std says that its sort is stable, and that a list has only one stable order. So it agrees with
// an insertion sort, which is easier to follow.
proof fn sorting_keeps_each_moments_order(changes: [Change], dated: [Change], time: Int) {
  require dated.sorted((a, b) => a.at < b.at), keeps_ties(dated, changes, (a, b) => a.at < b.at)
  claim made_at(dated, time) == made_at(changes, time)

  (inserted, sources) = insertion_sorted(changes)
  keeps_ties_by_indexes(inserted, changes, sources, (a, b) => a.at < b.at)
  stable_sorts_agree(dated, inserted, changes, (a, b) => a.at < b.at)
  inserting_keeps_each_moments_order(changes, time)
}

// The changes in order of date, and the place in the list that each came from.
spec fn insertion_sorted(changes: [Change]) -> ([Change], [Int]) {
  claim result.1.size == changes.size and is_gathered(result.0, changes, result.1)
  claim every later in 0..changes.size {
    every earlier in 0..later {
      result.0[earlier].at < result.0[later].at
        or (result.0[earlier].at == result.0[later].at and result.1[earlier] < result.1[later])
    }
  }

  last = changes.last() else return ([], [])
  (dated, sources) = insertion_sorted(changes[..changes.size - 1])
  place = place_after(dated, last.at)
  (
    dated[..place] + [last] + dated[place..],
    sources[..place] + [changes.size - 1] + sources[place..],
  )
}

spec fn place_after(dated: [Change], time: Int) -> Int {
  claim 0 <= result <= dated.size and (result == 0 or dated[result - 1].at <= time)
  claim every later in result..dated.size { dated[later].at > time }

  last = dated.last() else return 0
  if last.at <= time { dated.size } else { place_after(dated[..dated.size - 1], time) }
}

proof fn inserting_keeps_each_moments_order(changes: [Change], time: Int) {
  claim made_at(insertion_sorted(changes).0, time) == made_at(changes, time)

  if changes.last() is some(last) {
    inserting_keeps_each_moments_order(changes[..changes.size - 1], time)
    dated = insertion_sorted(changes[..changes.size - 1]).0
    place = place_after(dated, last.at)
    if last.at == time { filter_none(dated[place..], it => it.at == time) }
  }
}
