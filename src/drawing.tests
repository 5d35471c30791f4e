test "a window shows its part of a wall, and only whole labels" {
  marks = [
    Mark { kind: :wall, dots: Box.between(0, 1, 6, 1) },
    Mark { kind: :wall, dots: Box.between(6, 1, 6, 5) },
    Mark { kind: :label, dots: Box.between(0, 3, 3, 5), code: :letters("wc") },
  ]
  expect draw(marks, Box.between(0, 0, 3, 1)).map(braille.to_unicode) == ["⠒⠒⠒⠆", "⠺⠉\u{2800}⠇"]
  expect draw(marks, Box.between(1, 0, 2, 1)).map(braille.to_unicode) == ["⠒⠒", "\u{2800}\u{2800}"]
}

type Position = Int where 0 <= it <= 14
type Corners = (Position, Position, Position, Position)

test "a dot is raised just where a wall is" (walls: List<Corners>, corners: Corners) {
  boxes = walls.map(((x1, y1, x2, y2)) => Box.between(x1, y1, x2, y2))
  window = Box.between(corners.0 / 2, corners.1 / 3, corners.2 / 2, corners.3 / 3)
  lines = draw(boxes.map(dots => Mark { kind: :wall, dots }), window)
  for line, cells in lines {
    for column, cell in cells {
      for bit in 0..6 {
        x = 2 * (window.across.low + column) + bit / 3
        y = 3 * (window.down.low + line) + bit % 3
        expect (((cell >> bit) & 1) == 1) == boxes.any(
          box => box.across.low <= x <= box.across.high and box.down.low <= y <= box.down.high
        )
      }
    }
  }
}
