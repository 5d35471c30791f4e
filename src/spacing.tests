test "a stop keeps to its steps" {
  stops = [Stop {}, Stop { first: 1, step: 3, needs: [Need { from: 0, dots: 5 }] }, Stop {}]
  expect solve(stops, [0, 0, 0]) == [0, 7, 7]
  expect solve(stops, [0, 8, 2]) == [0, 10, 12]
}

type Small = Int where 0 <= it <= 5

// Each triple is two stops and the dots between them. The model keeps every need, and pushes a stop
// on by one dot until nothing is broken, so it never goes further than it must.
test "finds the tightest spacing" (triples: List<(Small, Small, Small)>) {
  needs = triples.filter(((from, to, _)) => from < to)
  var stops = List.filled(6, Stop {}), model = List.filled(6, 0)
  for (from, to, dots) in needs { stops[to].add(Need { from, dots }) }

  all_needs = needs.map(((from, to, dots)) => (Int(from), Int(to), Int(dots)))
    + List.filled_by(5, index => (Int(index), index + 1, 0))
  while all_needs.first_where(((a, b, dots)) => model[b] - model[a] < dots) is some((_, to, _)) {
    model[to] += 1
  }

  expect solve(stops, [0; 6]) == model
}
