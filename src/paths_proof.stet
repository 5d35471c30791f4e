// Why no walk has fewer doorways than a best path. No doorway leads from a space to one whose best
// path is more than one longer, so by induction every walk is at least as long as the best.
part of paths

spec fn are_exits(exits: Map<Int, List<Passage>>, floor: Floor) -> Bool {
  (every space, ways_out in exits {
    every exit in ways_out { is_exit(exit, space, floor) }
  })
    and every exit: Passage {
      if exit.doorway < floor.doorways.size {
        exits.get(space_before(exit, floor)) is some(ways_out) and ways_out.has(exit)
      }
    }
}

spec fn is_exit(exit: Passage, space: Int, floor: Floor) -> Bool {
  exit.doorway < floor.doorways.size and space_before(exit, floor) == space
}

spec fn end_of(path: Path, floor: Floor) -> Int {
  if path.passages.last() is some(last) { space_after(last, floor) } else { outside }
}

spec fn arrives(paths: [Path], space: Int, floor: Floor) -> Bool {
  any path in paths { end_of(path, floor) == space }
}

spec fn are_grouped(arrivals: Map<Int, List<Path>>, paths: [Path], floor: Floor) -> Bool {
  (every path in paths { arrivals.has(end_of(path, floor)) }) and every space, ways_in in arrivals {
    every path in ways_in { paths.has(path) and end_of(path, floor) == space }
  }
}

spec fn adds_one_of_each(
  best: Map<Int, Path>,
  before: Map<Int, Path>,
  arrivals: Map<Int, List<Path>>,
) -> Bool {
  every space: Int {
    if arrivals.get(space) is some(ways_in) {
      best.get(space) is some(path) and ways_in.has(path)
    } else {
      best.get(space) == before.get(space)
    }
  }
}

// The path is one of the `arrivals`, and then a doorway to a space that hasn't been reached.
spec fn goes_on(
  path: Path,
  arrivals: Map<Int, List<Path>>,
  best: Map<Int, Path>,
  floor: Floor,
) -> Bool {
  path.passages.last() is some(exit)
    and exit.doorway < floor.doorways.size
    and space_before(exit, floor) != outside
    and not best.has(space_after(exit, floor))
    and arrivals.get(space_before(exit, floor)) is some(ways_in)
    and any way_in in ways_in { path.passages == way_in.passages + [exit] }
}

spec fn is_explored(space: Int, best: Map<Int, Path>, paths: [Path], floor: Floor) -> Bool {
  every exit: Passage {
    if space != outside and is_exit(exit, space, floor) {
      best.has(space_after(exit, floor)) or arrives(paths, space_after(exit, floor), floor)
    }
  }
}

spec fn are_walks(best: Map<Int, Path>, most: Int, start: Int, floor: Floor) -> Bool {
  every space, path in best {
    is_walk(path.passages, start, space, floor) and path.passages.size <= most
  }
}

// Each of the `paths` goes through that many `doorways`, to a space that hasn't been reached.
spec fn are_next(
  paths: [Path],
  best: Map<Int, Path>,
  doorways: Int,
  start: Int,
  floor: Floor,
) -> Bool {
  every path in paths {
    path.passages.size == doorways
      and is_walk(path.passages, start, end_of(path, floor), floor)
      and not best.has(end_of(path, floor))
  }
}

// The space has a best path of at most `most` doorways, or is about to.
spec fn is_within(
  space: Int,
  most: Int,
  best: Map<Int, Path>,
  paths: [Path],
  doorways: Int,
  floor: Floor,
) -> Bool {
  (best.get(space) is some(path) and path.passages.size <= most)
    or (doorways <= most and arrives(paths, space, floor))
}

spec fn misses_nothing(
  best: Map<Int, Path>,
  paths: [Path],
  doorways: Int,
  start: Int,
  floor: Floor,
) -> Bool {
  is_within(space_on(floor, start, 0), 1, best, paths, doorways, floor)
    and is_within(space_on(floor, start, 1), 1, best, paths, doorways, floor)
    and every exit: Passage {
      if exit.doorway < floor.doorways.size
          and space_before(exit, floor) != outside
          and best.get(space_before(exit, floor)) is some(path) {
        is_within(space_after(exit, floor), path.passages.size + 1, best, paths, doorways, floor)
      }
    }
}

proof fn search_goes_on(
  before: Map<Int, Path>,
  arrived: [Path],
  arrivals: Map<Int, List<Path>>,
  best: Map<Int, Path>,
  paths: [Path],
  doorways: Int,
  start: Int,
  floor: Floor,
) {
  require doorways >= 1, are_walks(before, doorways - 1, start, floor)
  require are_next(arrived, before, doorways, start, floor)
  require misses_nothing(before, arrived, doorways, start, floor)
  require are_grouped(arrivals, arrived, floor), adds_one_of_each(best, before, arrivals)
  require every path in paths { goes_on(path, arrivals, best, floor) }
  require every space, _ in arrivals { is_explored(space, best, paths, floor) }
  claim are_walks(best, doorways, start, floor)
  claim are_next(paths, best, doorways + 1, start, floor)
  claim misses_nothing(best, paths, doorways + 1, start, floor)
}

proof fn search_ends(best: Map<Int, Path>, doorways: Int, start: Int, floor: Floor) {
  require are_walks(best, doorways - 1, start, floor),
    misses_nothing(best, [], doorways, start, floor)
  claim are_shortest(best, start, floor)

  prove every walk: List<Passage>, end: Int {
    if is_walk(walk, start, end, floor) {
      best.get(end) is some(path) and path.passages.size <= walk.size
    }
  } by {
    none_is_shorter(walk, walk.size - 1, end, best, doorways, start, floor)
  }
}

proof fn none_is_shorter(
  walk: [Passage],
  at: Int,
  end: Int,
  best: Map<Int, Path>,
  doorways: Int,
  start: Int,
  floor: Floor,
) {
  require is_walk(walk, start, end, floor), 0 <= at < walk.size
  require misses_nothing(best, [], doorways, start, floor)
  claim best.get(space_after(walk[at], floor)) is some(path) and path.passages.size <= at + 1
  decreases at

  if at > 0 {
    none_is_shorter(walk, at - 1, end, best, doorways, start, floor)
  }
}
