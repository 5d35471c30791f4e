// Chooses the doorways that a route goes through.
import ./floor { Floor, Side }
import ./walls { Hand, outside }

// Going through one of the floor's doorways, to its first `side` or its second.
pub data Passage { doorway: Size, side: Which }
pub type Which = Int where 0 <= it <= 1

// This is the key's order.
Passage is Ordered

pub fn Passage.from(self, floor: Floor) -> read Side { floor.doorways[@doorway].sides[1 - @side] }

pub fn Passage.to(self, floor: Floor) -> read Side { floor.doorways[@doorway].sides[@side] }

fn both_ways(doorway: Size) -> List<Passage> {
  [Passage { doorway, side: 0 }, Passage { doorway, side: 1 }]
}

// The hand that has less wall to follow from one passage to the next, and how much. It's none if no
// wall leads there.
pub fn nearer_hand(floor: Floor, last: Passage, next: Passage) -> (Hand, i128)? {
  (from, to) = (last.to(floor).spot, next.from(floor).spot)
  (left, right) = (try from.wall_to(to, :left), try from.wall_to(to, :right))
  if left <= right { (:left, left) } else { (:right, right) }
}

// The crossings of open floor, and the doubled length of wall that's followed.
pub data Effort { crossings: Int = 0, wall: i128 = 0 }

Effort is Ordered

pub data Path { passages: List<Passage>, effort: Effort = Effort {} }

fn Path.last(self) -> Passage { @passages[@passages.size - 1] }

// The better of two paths has the smaller rank.
fn Path.rank(self) -> (Int, Effort, [Passage], Passage) {
  (@passages.size, @effort, @passages[1..], @passages[0])
}

fn Path.effort_with(self, next: Passage, floor: Floor) -> Effort {
  if nearer_hand(floor, @last(), next) is some((_, wall)) {
    Effort { ..@effort, wall: @effort.wall + wall }
  } else {
    Effort { ..@effort, crossings: @effort.crossings + 1 }
  }
}

// Returns the best path to each space that has one, from the doorway `start`. Each time round, the
// paths go through one more doorway.
pub fn best_paths(floor: Floor, start: Size) -> Map<Int, Path> {
  passages = List.filled_by(floor.doorways.size, both_ways).join([])
  exits = passages.group_by(passage => passage.from(floor).spot.space)
  var best = Map<Int, Path>()
  var paths = both_ways(start).map(passage => Path { passages: [passage] })
  while not paths.is_empty() {
    // Every way into a space is kept, since the best way on may not begin with the best way in.
    arrivals = paths.group_by(path => path.last().to(floor).spot.space)
    for space, ways_in in arrivals {
      best[space] = ways_in.min_by(path => path.rank()) else panic("a group isn't empty")
    }

    paths = []
    for space, ways_in in arrivals {
      if space == outside { continue }
      for exit in exits.get(space) else panic("the way in is a way out") {
        if not best.has(exit.to(floor).spot.space) {
          paths.push(best_through(exit, ways_in, floor))
        }
      }
    }
  }

  best
}

fn best_through(exit: Passage, ways_in: [Path], floor: Floor) -> Path {
  way_in = ways_in.min_by(path => (path.effort_with(exit, floor), path.passages[1..]))
    else panic("a group isn't empty")
  Path { passages: way_in.passages + [exit], effort: way_in.effort_with(exit, floor) }
}

// Of the `best` paths to each space, returns the best that ends in one that holds `name`.
pub fn best_to(name: Str, floor: Floor, best: Map<Int, Path>) -> Path? {
  paths =
    floor.labels.filter_map(label => if label.name == name { best.get(label.space) } else { none })
  paths.min_by(path => path.rank())
}
