import ./building
import ./helpers/plans { building_of }

// Here a label has a cell for each letter of its name.
fn boxes_of(text: Str, length: Size = 0) -> List<Box> {
  features = building_of(text)
  figures = features.map(feature => Figure {
    feature,
    code: if feature.kind is :label { :letters(feature.name) } else { none },
    has_posts: building.needs_posts(feature, features),
  })

  arrange(figures, Style { gap: 2, door: 3 }, _ => length)
}

test "a long wall shrinks, and a hairline gap and a tiny door grow" {
  expect boxes_of("wall 0 0 900 0\nwall 0 0.001 900 0.001\ndoor 450 0 450.001 0") == [
    Box.between(0, 0, 1, 0),
    Box.between(5, 0, 6, 0),
    Box.between(0, 3, 6, 3),
    Box.between(1, 0, 5, 0),
  ]
}

test "walls that only come near at a corner are kept apart too" {
  expect boxes_of("wall 0 0 1 0\nwall 1.001 0.001 2 0.001")
    == [Box.between(0, 0, 1, 0), Box.between(2, 3, 3, 3)]
}

test "walls that are far apart down don't push each other across" {
  boxes = boxes_of("wall 0 0 0 1\nwall -1 2 2 2\nwall 1 3 1 4")
  expect boxes[2].across.low - boxes[1].across.low == 1
}

test "a room grows to hold its label on whole cells" {
  boxes = boxes_of("room 0 0 0.01 0.01 cu")
  expect boxes[4] == Box.between(4, 3, 7, 5)
  expect boxes[1] == Box.between(0, 8, 10, 8)
}

test "each room grows only as much as its own label needs" {
  boxes = boxes_of("room 0 0 1 1 ab\nroom 1 0 2 1 abcde")
  expect boxes.map(box => (box.across.low, box.across.high))
    == [(0, 26), (0, 26), (0, 0), (10, 10), (26, 26), (4, 7), (14, 23)]
}

// The first dot across of each label, after a wall at the far left.
fn label_starts(labels: Str) -> List<Int> {
  boxes_of("wall 0 -1 0 0\n{labels}")[1..].map(box => box.across.low)
}

test "labels one above another are centered, as nearly as whole cells allow" {
  expect label_starts("label 1 1 ab\nlabel 1 2 abcdef") == [4, 0]
  expect label_starts("label 1 1 abcde\nlabel 1 2 abc") == [0, 2]
  expect label_starts("label 1 1 abcd\nlabel 1 2 abc") == [0, 2]
}

test "a label that's off center doesn't pass one that's just right of it" {
  expect label_starts("label 1 1 abcd\nlabel 1 2 abc\nlabel 1.001 3 ab") == [0, 2, 4]
}

test "a drawing is to scale, apart from what has to be wider" {
  boxes = boxes_of("wall 0 0 0 1\nwall 3 0 3 1\nwall 3.001 0 3.001 1\nwall 4 0 4 1", 40)
  expect boxes.map(box => box.across.low) == [0, 30, 33, 43]
}

type Position = Int where 0 <= it <= 7
type Few = Int where 1 <= it <= 4

data Stroke {
  kind: Kind,
  direction: Axis,
  x: Position,
  y: Position,
  end: Position,
  cells: Few,
  has_posts: Bool,
}

fn Stroke.figure(self) -> Figure {
  box = match (@kind, @direction) {
    (:label, _) => Box.point(@x, @y)
    (_, :across) => Box.between(@x, @y, @end, @y)
    (_, :down) => Box.between(@x, @y, @x, @end)
  }

  code: Code? = if @kind is :label { :letters("x".repeat(@cells)) } else { none }
  Figure { feature: Feature { kind: @kind, box }, code, has_posts: @has_posts }
}

// Each call checks the claims of `arrange`.
test "any jumble of features keeps the promises" (
  strokes: List<Stroke>,
  gap: Few,
  door: Few,
  length: u8,
) {
  boxes = arrange(strokes.map(stroke => stroke.figure()), Style { gap, door }, _ => length)
  expect boxes.all(box => box.across.low >= 0 and box.down.low >= 0)
}
