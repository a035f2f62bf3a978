// Lists of picks, which are positions in a list of candidates.

// Every position below `count`, in rising order.
internal fn all(count: Size) -> List<Size> {
  claim are_picks(result, count) and result.size == count

  List.filled_by(count, at => at)
}

// The positions below `count` that aren't among these, in rising order.
internal fn all_but(excluded: [Size], count: Size) -> List<Size> {
  claim are_picks(result, count) and every at in 0..count { result.has(at) != excluded.has(at) }

  skipped = Set.of(excluded)
  var rest = List<Size>()
  for at in 0..count {
    invariant are_picks(rest, at) and every done in 0..at { rest.has(done) != excluded.has(done) }

    if not skipped.has(at) { rest.push(at) }
  }

  rest
}

internal fn without(chosen: [Size], position: Size) -> List<Size> {
  proved require position < chosen.size
  claim result == chosen.without(position)

  var others = copy chosen
  _ = others.remove(position)
  others
}

internal fn with_chosen<T: Copy + Owned + Equal>(
  fixed: [T],
  candidates: [T],
  chosen: [Size],
) -> List<T> {
  proved require are_positions(chosen, candidates.size)
  claim result == joined(fixed, candidates, chosen)

  fixed + chosen.map(at => candidates[at])
}

internal spec fn are_positions(chosen: [Size], count: Int) -> Bool {
  every at in chosen { at < count }
}

internal spec fn are_rising(chosen: [Size]) -> Bool {
  every later in 0..chosen.size {
    every earlier in 0..later { chosen[earlier] < chosen[later] }
  }
}

// Whether these are in rising order, as they are in an answer.
internal spec fn are_picks(chosen: [Size], count: Int) -> Bool {
  are_positions(chosen, count) and are_rising(chosen)
}

// Whether none is picked twice, though they may not be sorted yet.
internal spec fn are_distinct(chosen: [Size], count: Int) -> Bool {
  are_positions(chosen, count) and chosen.all_distinct(at => at)
}

// The fixed items, followed by the chosen candidates.
internal spec fn joined<T: Exact>(fixed: [T], candidates: [T], chosen: [Size]) -> [T] {
  require are_positions(chosen, candidates.size)

  fixed + chosen.map(at => candidates[at])
}
