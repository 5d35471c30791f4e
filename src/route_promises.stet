// What the key promises about sides and routes. They take the spaces as the `floor` numbers them,
// and share no logic with the code that they judge.
import ./floor { Floor, Label }
import ./paths { Passage, Path }
import ./plan_file { Feature }
import ./routes { Route }
import ./walls { outside }

// The floor has every label and doorway of the building, by its own name, and no others.
pub spec fn has_each(features: [Feature], floor: Floor) -> Bool {
  (every label in floor.labels {
    features.get(label.feature) is some(feature)
      and feature.kind is :label
      and feature.name == label.name
  })
    and (every doorway in floor.doorways {
      features.get(doorway.feature) is some(feature)
        and feature.kind is :doorway
        and feature.name == doorway.name
    })
    and every index, feature in features {
      (if feature.kind is :label {
        any label in floor.labels { label.feature == index }
      })
        and (if feature.kind is :doorway {
          any doorway in floor.doorways { doorway.feature == index }
        })
    }
}

// A side is named after a label in its own space, and is only unnamed if that has none.
pub spec fn is_name_for(name: Str, space: Int, labels: [Label]) -> Bool {
  if space == outside { return name == "outside" }

  if any label in labels { label.space == space } {
    any label in labels { label.space == space and label.name == name }
  } else {
    name == "an unnamed space"
  }
}

pub spec fn space_on(floor: Floor, doorway: Int, side: Int) -> Int {
  if 0 <= doorway < floor.doorways.size and 0 <= side <= 1 {
    floor.doorways[doorway].sides[side].spot.space
  } else {
    outside
  }
}

pub spec fn space_before(passage: Passage, floor: Floor) -> Int {
  space_on(floor, passage.doorway, 1 - passage.side)
}

pub spec fn space_after(passage: Passage, floor: Floor) -> Int {
  space_on(floor, passage.doorway, passage.side)
}

// It goes through the doorway `start`, and leaves each space that it enters by one of that space's
// own doorways, until it enters `end`. It never passes through outside.
pub spec fn is_walk(walk: [Passage], start: Int, end: Int, floor: Floor) -> Bool {
  walk.size > 0
    and walk[0].doorway == start
    and space_after(walk[walk.size - 1], floor) == end
    and (every passage in walk { passage.doorway < floor.doorways.size })
    and every i in 1..walk.size {
      space_before(walk[i], floor) == space_after(walk[i - 1], floor)
        and space_before(walk[i], floor) != outside
    }
}

// `best` has a walk to each space that any walk reaches, with no more doorways.
pub spec fn are_shortest(best: Map<Int, Path>, start: Int, floor: Floor) -> Bool {
  (every space, path in best { is_walk(path.passages, start, space, floor) })
    and every walk: List<Passage>, end: Int {
      if is_walk(walk, start, end, floor) {
        best.get(end) is some(path) and path.passages.size <= walk.size
      }
    }
}

pub spec fn leads_to(walk: [Passage], start: Int, name: Str, floor: Floor) -> Bool {
  any label in floor.labels {
    label.name == name and is_walk(walk, start, label.space, floor)
  }
}

pub spec fn needs_at_least(doorways: Int, start: Int, name: Str, floor: Floor) -> Bool {
  every walk: List<Passage> {
    if leads_to(walk, start, name, floor) { walk.size >= doorways }
  }
}

pub spec fn is_cut_off(start: Int, name: Str, floor: Floor) -> Bool {
  every walk: List<Passage> { not leads_to(walk, start, name, floor) }
}

// The route reaches the space of its label, which has the name. None has fewer doorways.
pub spec fn is_shortest_route(route: Route, start: Int, name: Str, floor: Floor) -> Bool {
  walk = [route.start] + route.steps.map(step => step.passage)
  route.label < floor.labels.size
    and floor.labels[route.label].name == name
    and is_walk(walk, start, floor.labels[route.label].space, floor)
    and needs_at_least(walk.size, start, name, floor)
}

pub spec fn is_only_doorway_called(name: Str, doorway: Int, floor: Floor) -> Bool {
  0 <= doorway < floor.doorways.size
    and every index, other in floor.doorways { (other.name == name) == (index == doorway) }
}
