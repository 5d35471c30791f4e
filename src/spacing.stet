// Solves minimum spacing constraints along one axis. A stop is a coordinate that can move, and each
// constraint looks back at an earlier stop, so one pass finds the tightest answer.

// A stop has to be at least `dots` past the stop whose index is `from`.
pub data Need { from: Size, dots: Int }

// A stop may only be at the dots `first`, `first + step`, `first + 2 * step` and so on.
pub data Stop { first: Size = 0, step: Size = 1, needs: List<Need> = [] } where step > 0

// Stops stay in order, so a need also holds against every stop before the one that it names.
pub fn Need.covers(self, other: Need) -> Bool { @from >= other.from and @dots >= other.dots }

// Keeps only the needs that no other covers. A stop then has a handful, however large the plan is.
pub fn Stop.add(edit self, need: Need) {
  claim asks(self, need.from, need.dots)
  claim asks_as_much(self, old self)
  claim @first == old @first and @step == old @step

  if @needs.any(kept => kept.covers(need)) { return }
  @needs.retain(kept => not need.covers(kept))
  @needs.push(need)
}

// Returns the dot for each stop. `strides` has the least distance from each stop's predecessor, or
// for the first stop, from dot 0.
pub fn solve(stops: [Stop], strides: [Size]) -> List<Int> {
  require strides.size == stops.size
  require every index, stop in stops {
    every need in stop.needs { need.from < index }
  }

  claim result.size == stops.size
  claim every index in 0..stops.size { is_allowed(stops[index], result, result[index]) }
  claim every a in 0..stops.size, b in a..stops.size { result[a] <= result[b] }

  var dots = List<Int>()
  for index, stop in stops {
    var least = max((dots.last() else 0) + strides[index], stop.first)
    for need in stop.needs { least = max(least, dots[need.from] + need.dots) }
    dots.push(stop.first + (least - stop.first).round_up(stop.step))
  }

  dots
}

// Whether `stop` has to be at least `dots` past the stop whose index is `from`.
pub spec fn asks(stop: Stop, from: Int, dots: Int) -> Bool {
  any need in stop.needs { need.from >= from and need.dots >= dots }
}

pub spec fn asks_as_much(stop: Stop, earlier: Stop) -> Bool {
  every from: Int, dots: Int {
    if asks(earlier, from, dots) { asks(stop, from, dots) }
  }
}

// Whether `stop` may be at `dot`, when the stops are at `dots`.
pub spec fn is_allowed(stop: Stop, dots: [Int], dot: Int) -> Bool {
  dot >= stop.first
    and (dot - stop.first) % stop.step == 0
    and every need in stop.needs { need.from < dots.size and dot - dots[need.from] >= need.dots }
}
