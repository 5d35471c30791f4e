// Looks up the names that the reader gave, and turns the best path to each into steps to walk.
import ./floor { Floor }
import ./paths { Passage, Path }
import ./walls { Hand }

// How the walker gets from the last doorway to the next.
pub type Approach = along_wall(Hand, doorways_passed: Int) | across_floor

pub data Step { approach: Approach, passage: Passage }

// `label` is an index into the floor's labels.
pub data Route { start: Passage, steps: List<Step>, label: Size }

pub type Problem = no_doorway | several_doorways | no_label | leads_nowhere | no_route

pub data Refusal { problem: Problem, name: Text }

// Returns a route from the doorway called `from` to each of the `destinations`.
pub fn find(floor: Floor, from: Str, destinations: [Text]) -> List<Route> {
  start = doorway_called(from, floor)
  for name in destinations {
    if not floor.labels.any(label => label.name == name) {
      fail Refusal { problem: :no_label, name }
    }
  }

  sides = floor.doorways[start].sides
  if sides[0].spot.space == sides[1].spot.space {
    fail Refusal { problem: :leads_nowhere, name: from }
  }

  best = paths.best_paths(floor, start)
  destinations.map(name => {
    path = paths.best_to(name, floor, best) else fail Refusal { problem: :no_route, name }
    route_along(path, name, floor)
  })
}

fn doorway_called(name: Str, floor: Floor) -> Size {
  first = floor.doorways.find_where(doorway => doorway.name == name and name != "")
    else fail Refusal { problem: :no_doorway, name }
  if floor.doorways[first + 1..].any(doorway => doorway.name == name) {
    fail Refusal { problem: :several_doorways, name }
  }

  first
}

fn route_along(path: Path, name: Str, floor: Floor) -> Route {
  passages = path.passages
  steps = List.filled_by(passages.size - 1, at => {
    Step { approach: approach(passages[at], passages[at + 1], floor), passage: passages[at + 1] }
  })

  end = passages[passages.size - 1].to(floor).spot.space
  label = floor.labels.find_where(label => label.name == name and label.space == end)
    else panic("the path ends where the name is")
  Route { start: passages[0], steps, label }
}

fn approach(last: Passage, next: Passage, floor: Floor) -> Approach {
  (hand, _) = paths.nearer_hand(floor, last, next) else return :across_floor
  :along_wall(hand, floor.doorways_between(last.to(floor).spot, next.from(floor).spot, hand))
}
