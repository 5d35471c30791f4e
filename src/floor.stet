// Works out which space each label is in, and where each doorway leads.
import ./geometry { Box, Span }
import ./plan_file { Feature, Kind }
import ./route_promises
import ./walls { Hand, Spot, Walls, outside }

// Here and in a Doorway, `feature` is an index into the building's features, and the atlas's marks.
pub data Label { feature: Size, name: Text, point: Box, is_room_name: Bool, space: Int }

pub data Side { spot: Spot, name: Text }

// The first side is above the doorway, or left of it.
pub data Doorway { feature: Size, name: Text, sides: [Side; 2] }

// Labels are in the file's order, and doorways are in the key's.
pub data Floor { labels: List<Label>, doorways: List<Doorway> }

pub fn Floor.new(features: [Feature]) -> Floor {
  claim route_promises.has_each(features, result)
  claim every doorway in result.doorways, side in doorway.sides {
    route_promises.is_name_for(side.name, side.spot.space, result.labels)
  }

  walls = Walls(features.filter(feature => feature.kind is not :label).map(feature => feature.box))
  labels = indexes_of(:label, features).map(index => {
    Feature { box, name, is_room_name, .. } = features[index]
    Label { feature: index, name, point: box, is_room_name, space: walls.space_at(box) }
  })

  in_order = indexes_of(:doorway, features)
    .sorted_by(index => (features[index].box.down.low, features[index].box.across.low))
  doorways = in_order.map(index => {
    Feature { box, name, .. } = features[index]
    sides = walls.sides_of(box).map(spot => Side { spot, name: side_name(box, spot.space, labels) })
    Doorway { feature: index, name, sides: [sides[0], sides[1]] }
  })

  Floor { labels, doorways }
}

fn indexes_of(kind: Kind, features: [Feature]) -> List<Size> {
  claim every index in result { index < features.size and features[index].kind == kind }
  claim every index, feature in features {
    if feature.kind == kind { result.has(index) }
  }

  List.filled_by(features.size, index => Size(index)).filter(index => features[index].kind == kind)
}

// How many times `hand` passes a doorway on its way along the wall, `from` one `to` another.
pub fn Floor.doorways_between(self, from: Spot, to: Spot, hand: Hand) -> Int {
  whole = from.wall_to(to, hand) else panic("a wall leads there")
  @doorways.sum(doorway => {
    doorway.sides.count(side => from.wall_to(side.spot, hand) is some(part) and 0 < part < whole)
  })
}

fn side_name(doorway: Box, space: Int, labels: [Label]) -> Text {
  claim route_promises.is_name_for(result, space, labels)

  if space == outside { return "outside" }

  best = labels
    .filter(label => label.space == space)
    .min_by(label => (not label.is_room_name, doubled_distance(label.point, doorway)))
  best?.name else "an unnamed space"
}

// From middle to middle, across plus down. It's doubled, since a middle may fall on a half.
fn doubled_distance(a: Box, b: Box) -> Int {
  (doubled_middle(a.across) - doubled_middle(b.across)).abs()
    + (doubled_middle(a.down) - doubled_middle(b.down)).abs()
}

fn doubled_middle(span: Span) -> Int { span.low + span.high }
