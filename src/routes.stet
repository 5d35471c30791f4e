// Looks up the names that the reader gave, and turns the best path to each into steps to walk.
import ./floor { Floor }
import ./paths { Passage, Path }
import ./route_promises { is_cut_off, is_only_doorway_called, is_shortest_route }
import ./walls { Hand }

// How the walker gets from the last doorway to the next.
pub type Approach = along_wall(Hand, doorways_passed: Int) | across_floor

pub data Step { approach: Approach, passage: Passage }

// `label` is an index into the floor's labels.
pub data Route { start: Passage, steps: List<Step>, label: Size }

pub type Problem = no_doorway | several_doorways | no_label | leads_nowhere | no_route

pub data Refusal { problem: Problem, name: Text }

// Returns a route from the doorway called `from` to each of the `destinations`.
pub fn find(floor: Floor, from: Str, destinations: [Text]) -> List<Route> {
  claim if succeeds {
    result.size == destinations.size and every i, route in result {
      is_only_doorway_called(from, route.start.doorway, floor)
        and is_shortest_route(route, route.start.doorway, destinations[i], floor)
    }
  }

  claim if fails Refusal { problem: :no_route, name } {
    destinations.has(name) and any start in 0..floor.doorways.size {
      is_only_doorway_called(from, start, floor) and is_cut_off(start, name, floor)
    }
  }

  start = doorway_called(from, floor)
  for name in destinations {
    if not floor.labels.any(label => label.name == name) {
      fail Refusal { problem: :no_label, name }
    }
  }

  sides = floor.doorways[start].sides
  if sides[0].spot.space == sides[1].spot.space {
    fail Refusal { problem: :leads_nowhere, name: from }
  }

  best = paths.best_paths(floor, start)
  destinations.map(name => route_to(name, best, floor))
}

fn doorway_called(name: Str, floor: Floor) -> Size {
  claim if succeeds { is_only_doorway_called(name, result, floor) }
  claim if fails refusal { refusal.problem is not :no_route }

  first = floor.doorways.find_where(doorway => doorway.name == name and name != "")
    else fail Refusal { problem: :no_doorway, name }
  if floor.doorways[first + 1..].any(doorway => doorway.name == name) {
    fail Refusal { problem: :several_doorways, name }
  }

  first
}

fn route_to(name: Str, best: Map<Int, Path>, floor: Floor) -> Route {
  claim every start: Size {
    if route_promises.are_shortest(best, start, floor) {
      if succeeds {
        is_shortest_route(result, start, name, floor)
      } else {
        is_cut_off(start, name, floor)
      }
    }
  }

  claim if fails refusal { refusal.name == name }

  path = paths.best_to(name, floor, best) else fail Refusal { problem: :no_route, name }
  passages = path.passages
  steps = List.filled_by(passages.size - 1, at => {
    Step { approach: approach(passages[at], passages[at + 1], floor), passage: passages[at + 1] }
  })

  end = passages[passages.size - 1].to(floor).spot.space
  label = floor.labels.find_where(label => label.name == name and label.space == end)
    else panic("the path ends where the name is")
  prove [passages[0]] + steps.map(step => step.passage) == passages
  Route { start: passages[0], steps, label }
}

fn approach(last: Passage, next: Passage, floor: Floor) -> Approach {
  (hand, _) = paths.nearer_hand(floor, last, next) else return :across_floor
  :along_wall(hand, floor.doorways_between(last.to(floor).spot, next.from(floor).spot, hand))
}
