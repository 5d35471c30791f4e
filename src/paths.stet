// Chooses the doorways that a route goes through.
part paths_proof

import ./floor { Floor, Side }
import ./route_promises { are_shortest, is_walk, space_after, space_before, space_on }
import ./walls { Hand, outside }

// Going through one of the floor's doorways, to its first `side` or its second.
pub data Passage { doorway: Size, side: Which }
pub type Which = Int where 0 <= it <= 1

// This is the key's order.
Passage is Ordered

pub fn Passage.from(self, floor: Floor) -> read Side { floor.doorways[@doorway].sides[1 - @side] }

pub fn Passage.to(self, floor: Floor) -> read Side { floor.doorways[@doorway].sides[@side] }

// The hand that has less wall to follow from one passage to the next, and how much. It's none if no
// wall leads there.
pub fn nearer_hand(floor: Floor, last: Passage, next: Passage) -> (Hand, i128)? {
  (from, to) = (last.to(floor).spot, next.from(floor).spot)
  (left, right) = (try from.wall_to(to, :left), try from.wall_to(to, :right))
  if left <= right { (:left, left) } else { (:right, right) }
}

// The crossings of open floor, and the doubled length of wall that's followed.
pub data Effort { crossings: Int = 0, wall: i128 = 0 }

Effort is Ordered

pub data Path { passages: List<Passage>, effort: Effort = Effort {} }

fn Path.last(self) -> Passage { @passages[@passages.size - 1] }

// The better of two paths has the smaller rank. A tie goes to the first doorway that differs. Every
// path starts through the same one, so the first passages differ only in their side, which is
// compared last.
fn Path.rank(self) -> (Int, Effort, [Passage], Passage) {
  (@passages.size, @effort, @passages[1..], @passages[0])
}

fn Path.effort_with(self, next: Passage, floor: Floor) -> Effort {
  if nearer_hand(floor, @last(), next) is some((_, wall)) {
    Effort { ..@effort, wall: @effort.wall + wall }
  } else {
    Effort { ..@effort, crossings: @effort.crossings + 1 }
  }
}

// Returns the best path to each space that has one, from the doorway `start`. Each time round, the
// paths go through one more doorway.
pub fn best_paths(floor: Floor, start: Size) -> Map<Int, Path> {
  require start < floor.doorways.size
  claim are_shortest(result, start, floor)

  exits = exits_of(floor)
  var best = Map<Int, Path>()
  var paths = List.filled_by(2, side => Path { passages: [Passage { doorway: start, side }] })
  spec var doorways = 1
  while not paths.is_empty() {
    // `best` has the spaces that take fewer `doorways`, and `paths` reach those that take that
    // many.
    invariant doorways >= 1 and are_walks(best, doorways - 1, start, floor)

    // So no space gets a best path twice.
    invariant are_next(paths, best, doorways, start, floor)
    invariant misses_nothing(best, paths, doorways, start, floor)

    // Every way into a space is kept, since the best way on may not begin with the best way in.
    arrivals = by_last_space(paths, floor)
    spec before = best
    spec arrived = paths
    add_best(edit best, arrivals)
    paths = paths_on(arrivals, exits, best, floor)
    proof search_goes_on(before, arrived, arrivals, best, paths, doorways, start, floor)
    spec doorways += 1
  }

  proof search_ends(best, doorways, start, floor)
  best
}

// The passages out of each space.
fn exits_of(floor: Floor) -> Map<Int, List<Passage>> {
  claim are_exits(result, floor)

  passages = List.filled_by(2 * floor.doorways.size, i => Passage { doorway: i / 2, side: i % 2 })
  prove every passage: Passage {
    if passage.doorway < floor.doorways.size {
      passages[2 * passage.doorway + passage.side] == passage
    }
  }

  passages.group_by(passage => passage.from(floor).spot.space)
}

fn by_last_space(paths: [Path], floor: Floor) -> Map<Int, List<Path>> {
  claim are_grouped(result, paths, floor)

  paths.group_by(path => path.last().to(floor).spot.space)
}

fn add_best(edit best: Map<Int, Path>, arrivals: Map<Int, List<Path>>) {
  claim adds_one_of_each(best, old best, arrivals)

  for space, ways_in in arrivals {
    best[space] = ways_in.min_by(path => path.rank()) else panic("a group isn't empty")
  }
}

// Returns the best path through each doorway from the spaces just reached to one that hasn't been.
fn paths_on(
  arrivals: Map<Int, List<Path>>,
  exits: Map<Int, List<Passage>>,
  best: Map<Int, Path>,
  floor: Floor,
) -> List<Path> {
  proved require are_exits(exits, floor)
  claim every path in result { goes_on(path, arrivals, best, floor) }
  claim every space, _ in arrivals { is_explored(space, best, result, floor) }

  var paths = List<Path>()
  for space, ways_in in arrivals {
    invariant every path in paths { goes_on(path, arrivals, best, floor) }
    invariant every done, _ in arrivals { _rest.has(done) or is_explored(done, best, paths, floor) }

    if space == outside { continue }
    ways_out = exits.get(space) else panic("the way in is a way out")
    onward = ways_out.filter(exit => not best.has(exit.to(floor).spot.space))
    paths += onward.map(exit => best_through(exit, ways_in, floor))
  }

  paths
}

fn best_through(exit: Passage, ways_in: [Path], floor: Floor) -> Path {
  claim any way_in in ways_in { result.passages == way_in.passages + [exit] }

  way_in = ways_in.min_by(path => (path.effort_with(exit, floor), path.passages[1..]))
    else panic("a group isn't empty")
  Path { passages: way_in.passages + [exit], effort: way_in.effort_with(exit, floor) }
}

// Of the `best` paths to each space, returns the best that ends in one that holds `name`.
pub fn best_to(name: Str, floor: Floor, best: Map<Int, Path>) -> Path? {
  claim if result is some(path) {
    any label in floor.labels { label.name == name and best.get(label.space) == path }
  }

  claim every label in floor.labels {
    if label.name == name and best.get(label.space) is some(other) {
      result is some(path) and path.passages.size <= other.passages.size
    }
  }

  paths =
    floor.labels.filter_map(label => if label.name == name { best.get(label.space) } else { none })
  paths.min_by(path => path.rank())
}
