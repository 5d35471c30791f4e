// Boxes whose sides run across and down. They measure both the building and the dots on the page.

// `cell_dots` is the size of a braille cell along the axis.
pub table Axis | cell_dots: Size {
  across       | 2
  down         | 3
}

pub fn Axis.other(self) -> Axis {
  if self is :across { :down } else { :across }
}

// Both ends are included, so a span whose ends are equal is one point, or one dot.
pub data Span { low: Int, high: Int } where low <= high

pub fn Span.between(a: Int, b: Int) -> Span { Span { low: min(a, b), high: max(a, b) } }

pub fn Span.is_point(self) -> Bool { @low == @high }

pub fn Span.overlaps(self, other: Span) -> Bool { @low <= other.high and other.low <= @high }

pub fn Span.contains(self, other: Span) -> Bool { @low <= other.low and other.high <= @high }

pub fn Span.size(self) -> Int { @high - @low + 1 }

// The distance from end to end.
pub fn Span.length(self) -> Int { @high - @low }

// The cells that a span of dots falls in.
pub fn Span.in_cells(self, axis: Axis) -> Span {
  Span { low: @low.floor_div(axis.cell_dots), high: @high.floor_div(axis.cell_dots) }
}

// The number of dots between two spans, which is negative if they overlap.
pub fn Span.blanks_to(self, other: Span) -> Int { max(other.low - @high, @low - other.high) - 1 }

// What's in both spans, if anything is.
pub fn Span.shared_with(self, other: Span) -> Span? {
  if not @overlaps(other) { return none }
  Span { low: max(@low, other.low), high: min(@high, other.high) }
}

// Whether `other` has a point strictly between this span's ends.
pub fn Span.is_entered_by(self, other: Span) -> Bool { @low < other.high and other.low < @high }

pub data Box { across: Span, down: Span }

pub fn Box.between(x1: Int, y1: Int, x2: Int, y2: Int) -> Box {
  Box { across: Span.between(x1, x2), down: Span.between(y1, y2) }
}

pub fn Box.point(x: Int, y: Int) -> Box { Box.between(x, y, x, y) }

pub fn Box.span(self, axis: Axis) -> Span {
  if axis is :across { @across } else { @down }
}

pub fn Box.is_point(self) -> Bool { @across.is_point() and @down.is_point() }

// A coordinate that falls on a half is rounded toward 0.
pub fn Box.middle(self) -> Box {
  Box.point((@across.low + @across.high) / 2, (@down.low + @down.high) / 2)
}

// The largest rooms' areas don't fit in an Int.
pub fn Box.area(self) -> i128 { i128(@across.length()) * @down.length() }

// The way that a line runs.
pub fn Box.direction(self) -> Axis {
  if @down.is_point() { :across } else { :down }
}

pub fn Box.meets(self, other: Box) -> Bool {
  @across.overlaps(other.across) and @down.overlaps(other.down)
}

pub fn Box.contains(self, other: Box) -> Bool {
  @across.contains(other.across) and @down.contains(other.down)
}

pub fn Box.grown(self, by: Size) -> Box {
  Box.between(@across.low - by, @down.low - by, @across.high + by, @down.high + by)
}

// The cells that a box of dots falls in.
pub fn Box.in_cells(self) -> Box {
  Box { across: @across.in_cells(:across), down: @down.in_cells(:down) }
}

test "boxes meet even if they only share a corner" {
  expect Box.between(0, 0, 4, 0).meets(Box.between(4, 3, 4, 0))
  expect not Box.between(0, 0, 4, 0).meets(Box.between(4, 3, 4, 1))
}
