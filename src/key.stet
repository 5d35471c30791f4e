// Words the key, which tells the reader how the maps join, where each label and doorway is, where
// the doorways lead, and how to walk each route.
import ./atlas { Atlas }
import ./codes { Code }
import ./drawing { Mark }
import ./fitting { Sheet, flank_dots, heading_lines }
import ./floor { Doorway }
import ./geometry { Axis, Span }
import ./numbers
import ./paths { Passage }
import ./routes { Route }
import ./spelling

// Returns a line for each entry, and an empty one between sections.
pub fn entries(maps: Atlas, routes: [Route] = []) -> List<Text> {
  labels = maps.marks.filter(mark => mark.kind is :label).sorted_by(label => rank(code_of(label)))
  doorways = maps.floor.doorways

  var lines: List<Text> = [
    maps.title else "Floor plan",
    "{maps.sheets.size.with_noun("map", "maps")}, {doorways.size.with_noun("doorway", "doorways")}. Not to scale.",
    "Raised lines are walls. Doorways are breaks in them.",
    "Count lines from the map's heading, which is line 1.",
  ]
  if maps.sheets.size > 1 { lines += section("Maps", joins(maps.sheets)) }
  lines += section("Labels", labels.map(label => {
    "{code_of(label).print()}: {label.name}, {places(label, maps.sheets)}."
  }))

  lines += section("Doorways", doorways.map(doorway => doorway_entry(doorway, maps)))
  lines + routes.flat_map(route => directions(route, maps))
}

fn code_of(label: Mark) -> read Code { label.code else panic("a label has a code") }

// Numbers come before letters.
fn rank(code: Code) -> (Bool, (Int, Str, Int)) {
  match code {
    :number(digits) => (false, numbers.rank(digits))
    :letters(letters) => (true, (0, letters[..], 0))
  }
}

fn doorway_entry(doorway: Doorway, maps: Atlas) -> Text {
  mark = maps.marks[doorway.feature]
  name = if doorway.name == "" { "Doorway" } else { doorway.name[..] }
  var entry = "{name}: {places(mark, maps.sheets)}."
  for index, side in side_words(mark) { entry += " {side.title}: {doorway.sides[index].name}." }

  entry
}

fn directions(route: Route, maps: Atlas) -> List<Text> {
  floor = maps.floor
  var lines: List<Text> = [first_step(route.start, maps)]
  for step in route.steps {
    approach: Text = match step.approach {
      :along_wall(hand, passed) =>
        "Follow the {hand.name} wall, pass {passed.with_noun("doorway", "doorways")}"
      :across_floor => "Cross open floor"
    }

    doorway = places(maps.marks[floor.doorways[step.passage.doorway].feature], maps.sheets)
    lines.push("{approach}, and go through to {step.passage.to(floor).name}: {doorway}.")
  }

  label = floor.labels[route.label]
  lines.push("{label.name} is here: {places(maps.marks[label.feature], maps.sheets)}.")
  section("Route from {floor.doorways[route.start.doorway].name} to {label.name}", lines)
}

// If the words for the two sides don't tell them apart, it gives the way to go.
fn first_step(start: Passage, maps: Atlas) -> Text {
  floor = maps.floor
  name = start.to(floor).name
  if not spelling.read_alike(name, start.from(floor).name) { return "Go through to {name}." }

  side = side_words(maps.marks[floor.doorways[start.doorway].feature])[start.side]
  "Go through to {name}, toward the map's {side.edge}."
}

fn section(heading: Str, lines: [Text]) -> List<Text> {
  if lines.is_empty() { [] } else { ["", heading] + lines }
}

// What the key calls a side of a doorway, and the edge of the map that it faces.
table SideWords | title: Str | edge: Str {
  left          | "Left"     | "left"
  right         | "Right"    | "right"
  above         | "Above"    | "top"
  below         | "Below"    | "bottom"
}

// They're in the same order as the floor's sides of that doorway.
fn side_words(doorway: Mark) -> [SideWords; 2] {
  match doorway.dots.direction() {
    :across => [:above, :below]
    :down => [:left, :right]
  }
}

// Where one map is from another.
table Neighbor | rows: Int | columns: Int | title: Str | axis: Axis {
  left         | 0         | -1           | "Left"     | :across
  right        | 0         | 1            | "Right"    | :across
  above        | -1        | 0            | "Above"    | :down
  below        | 1         | 0            | "Below"    | :down
}

// Describes each sheet's place and its neighbors.
fn joins(sheets: [Sheet]) -> List<Text> {
  indexes = Map.of_pairs(List.filled_by(sheets.size, i => ((sheets[i].row, sheets[i].column), i)))
  List.filled_by(sheets.size, index => {
    sheet = sheets[index]
    var line = "Map {index + 1}: row {sheet.row + 1}, column {sheet.column + 1}."
    for neighbor in Neighbor.all {
      next = indexes.get((sheet.row + neighbor.rows, sheet.column + neighbor.columns)) else continue
      line += " {neighbor.title}: map {next + 1}{overlap(sheet, sheets[next], neighbor.axis)}."
    }

    line
  })
}

fn overlap(a: Sheet, b: Sheet, axis: Axis) -> Text {
  shared = -a.window.span(axis).blanks_to(b.window.span(axis))
  if shared == 0 { return "" }
  amount = match axis {
    :across => shared.with_noun("cell", "cells")
    :down => shared.with_noun("line", "lines")
  }

  ", overlapping by {amount}"
}

// Names a map that has the whole mark. If none has, it names each part.
fn places(mark: Mark, sheets: [Sheet]) -> Text {
  best = best_sheet(mark, sheets)
  if sheets[best].window.contains(mark.dots.in_cells()) { return place(mark, sheets, best) }

  crossed = sheets_along(mark, sheets, sheets[best])
  crossed.map(index => place(mark, sheets, index)).join("; continues on ")
}

// The indexes of the sheets that a long doorway runs over, in the row or column of `one`. It leaves
// out any that only repeats an end which its neighbor has.
fn sheets_along(doorway: Mark, sheets: [Sheet], one: Sheet) -> List<Int> {
  along = doorway.dots.direction()
  var parts = List<(Int, Span)>()
  for index, sheet in sheets {
    if sheet.window.span(along.other()) != one.window.span(along.other()) { continue }
    part = sheet.window.span(along).shared_with(doorway.dots.in_cells().span(along)) else continue
    parts.push((index, part))
  }

  parts.filter_map(((index, part)) => {
    if parts.any(((_, other)) => other != part and other.contains(part)) { none } else { index }
  })
}

// Where maps overlap, several have the mark. This returns the first that has all of it, and the
// most of the wall that's kept beside a doorway.
fn best_sheet(mark: Mark, sheets: [Sheet]) -> Int {
  cells = mark.dots.in_cells()
  around = mark.dots.grown(if mark.kind is :doorway { flank_dots } else { 0 }).in_cells()
  best = sheets.find_max_by(sheet => {
    across = sheet.window.across.shared_with(around.across)?.size() else 0
    down = sheet.window.down.shared_with(around.down)?.size() else 0
    (sheet.window.contains(cells), across * down)
  })

  best else panic("every mark is on a map")
}

fn place(mark: Mark, sheets: [Sheet], index: Size) -> Text {
  cells = mark.dots.in_cells()
  window = sheets[index].window
  lines = numbered("line", cells.down, window.down, heading_lines + 1)
  position = "{lines}, {numbered("cell", cells.across, window.across, 1)}"
  if sheets.size == 1 { position } else { "map {index + 1}, {position}" }
}

// Numbers the part of `span` that's in `window`, whose own start has the number `first`.
fn numbered(noun: Str, span: Span, window: Span, first: Int) -> Text {
  from = max(span.low, window.low) - window.low + first
  to = min(span.high, window.high) - window.low + first
  if from == to { "{noun} {from}" } else { "{noun}s {from} to {to}" }
}
