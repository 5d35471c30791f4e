// What the pages promise their reader. A sheet's window is measured in cells, and all else in dots.
// These share no logic with the code that they judge.
import ./atlas { Atlas }
import ./braille { Cell }
import ./codes { Code }
import ./drawing { Mark }
import ./fitting { Settings, Sheet }
import ./geometry { Box, Span }
import ./plan_file { Feature }
import ./promises { has_point }

// The finished maps have a mark for each of the building's `features`, and keep every promise to
// the reader who chose `settings`. Those that hold for any Atlas at all are claimed by its type.
pub spec fn is_atlas_of(maps: Atlas, features: [Feature], settings: Settings) -> Bool {
  boxes = maps.marks.map(mark => mark.dots)
  maps.settings == settings
    and maps.marks.size == features.size
    and (every i in 0..features.size {
      maps.marks[i].kind == features[i].kind and maps.marks[i].name == features[i].name
    })
    and promises.is_faithful(features, boxes, settings.gap)
    and show_every_dot(maps.sheets, features, boxes)
    and keep_whole(maps.sheets, features, boxes, settings.cells, settings.lines)
    and doorways_can_be_felt(features, maps.marks, settings.door)
    and labels_are_whole(maps)
    and codes_tell_names_apart(maps.marks)
    and codes_are_true(maps.marks)
    and numbers_are_as_asked(maps.marks, settings)
}

// A doorway's two ends are raised, and so is one more dot inside each if it runs from wall to wall.
// The rest of it is blank, and is at least `width` dots.
pub spec fn doorways_can_be_felt(features: [Feature], marks: [Mark], width: Int) -> Bool {
  marks.size == features.size and every i in 0..features.size {
    if features[i].kind is :doorway {
      raised = if promises.is_wall_to_wall(features[i].box, features) { 2 } else { 1 }
      has_walls_only_at_ends(marks[i].dots, marks)
        and is_raised_only_near_ends(raised, marks[i].dots, marks, width)
    }
  }
}

pub spec fn has_walls_only_at_ends(doorway: Box, marks: [Mark]) -> Bool {
  has_wall_dot(doorway.across.low, doorway.down.low, marks)
    and has_wall_dot(doorway.across.high, doorway.down.high, marks)
    and every wall in marks {
      not (wall.kind is :wall and promises.obstructs(wall.dots, doorway))
    }
}

spec fn has_wall_dot(x: Int, y: Int, marks: [Mark]) -> Bool {
  any wall in marks { wall.kind is :wall and has_point(wall.dots, x, y) }
}

// Just the first and the last few dots of the doorway are `raised`.
spec fn is_raised_only_near_ends(raised: Int, doorway: Box, marks: [Mark], width: Int) -> Bool {
  Box { across, down } = doorway
  across.high - across.low + down.high - down.low + 1 >= width + 2 * raised
    and every x in across.low..=across.high, y in down.low..=down.high {
      has_wall_or_post(x, y, marks)
        == (x - across.low + y - down.low < raised or across.high - x + down.high - y < raised)
    }
}

// A label is never too long for a page.
pub spec fn labels_are_whole(maps: Atlas) -> Bool {
  every label in maps.marks {
    if label.kind is :label {
      any sheet in maps.sheets { shows_whole(sheet.window, label.dots) }
    }
  }
}

// Every label is on whole cells of one line, with a sign for each.
pub spec fn labels_fill_cells(marks: [Mark]) -> Bool {
  every label in marks {
    if label.kind is :label { has_cell_per_sign(label) }
  }
}

pub spec fn has_cell_per_sign(label: Mark) -> Bool {
  label.code is some(code)
    and label.dots.across.low >= 0
    and label.dots.down.low >= 0
    and promises.fills_cells(label.dots.across, 2, cells_of(code))
    and promises.fills_cells(label.dots.down, 3, 1)
}

// Nothing else has a dot in a label's cells, or in the one before or after them, where it would be
// read as one more sign.
pub spec fn labels_stand_alone(marks: [Mark]) -> Bool {
  every i in 0..marks.size, j in 0..marks.size {
    (label, other) = (marks[i].dots, marks[j].dots)
    if marks[i].kind is :label and i != j {
      promises.apart(label.across, other.across, 2) or promises.apart(label.down, other.down, 0)
    }
  }
}

// A name always has the same label, and no other name has it.
pub spec fn codes_tell_names_apart(marks: [Mark]) -> Bool {
  every a in marks, b in marks {
    if a.code is some(one) and b.code is some(other) {
      (a.name == b.name) == feel_alike(one, other)
    }
  }
}

// Every label has a code of two cells or more that's true to its name, and nothing else has one.
pub spec fn codes_are_true(marks: [Mark]) -> Bool {
  every mark in marks {
    if mark.code is some(code) {
      mark.kind is :label and cells_of(code) >= 2 and is_true_to(code, mark.name)
    } else {
      mark.kind is not :label
    }
  }
}

// A code is either the very number that ends the name, or only letters, which can't be read as one.
pub spec fn is_true_to(code: Code, name: Str) -> Bool {
  match code {
    :number(digits) => is_number_of(digits, name)
    :letters(letters) => is_letters(letters)
  }
}

// A label is a number just if numbers were asked for, and its name has one that a line can hold and
// that no other label's name has.
pub spec fn numbers_are_as_asked(marks: [Mark], settings: Settings) -> Bool {
  every label in marks {
    if label.kind is :label {
      (label.code is some(:number(_)))
        == (settings.numbers
          and has_number(label.name, settings.cells - 1)
          and not marks.any(other => other.kind is :label and share_number(label.name, other.name)))
    }
  }
}

pub spec fn has_number(name: Str, most_digits: Int) -> Bool {
  any start in 0..name.size {
    number_starts_at(start, name) and name.size - start <= most_digits
  }
}

// They're different names, and end with the same number.
pub spec fn share_number(a: Str, b: Str) -> Bool {
  a != b and any digits: Text { is_number_of(digits, a) and is_number_of(digits, b) }
}

pub spec fn is_number_of(digits: Str, name: Str) -> Bool {
  start = name.size - digits.size
  number_starts_at(start, name) and every at in 0..digits.size { digits[at] == name[start + at] }
}

// A word begins at `start`, and there are only digits from there to the end.
pub spec fn number_starts_at(start: Int, name: Str) -> Bool {
  0 <= start < name.size
    and (start == 0 or name[start - 1] == ' ')
    and every at in start..name.size { '0' <= name[at] <= '9' }
}

// Two codes have the same signs on the map.
pub spec fn feel_alike(a: Code, b: Code) -> Bool {
  cells_of(a) == cells_of(b) and every at in 0..cells_of(a) { sign_at(a, at) == sign_at(b, at) }
}

pub spec fn cells_of(code: Code) -> Int {
  match code {
    :number(digits) => 1 + digits.size
    :letters(letters) => letters.size
  }
}

// The Braille ASCII for one of a code's cells. A number begins with the number sign.
pub spec fn sign_at(code: Code, at: Int) -> u8 {
  require 0 <= at < cells_of(code)

  match code {
    :number(digits) => if at == 0 { '#' } else { letter_for(digits[at - 1]) }
    :letters(letters) => letters[at]
  }
}

// After the number sign, the letters a to i are 1 to 9, and j is 0.
pub spec fn letter_for(digit: u8) -> u8 {
  require '0' <= digit <= '9'

  if digit == '0' { 'j' } else { 'a' + (digit - '1') }
}

pub spec fn is_letters(code: Str) -> Bool {
  every byte in code.bytes { 'a' <= byte <= 'z' }
}

// No map has more than `cells` on a line, or more than `lines` with its heading and the blank line.
pub spec fn fit_paper(sheets: [Sheet], cells: Int, lines: Int) -> Bool {
  every sheet in sheets {
    sheet.window.across.high - sheet.window.across.low + 1 <= cells
      and sheet.window.down.high - sheet.window.down.low + 3 <= lines
  }
}

// Every dot of every wall and doorway is on some map.
pub spec fn show_every_dot(sheets: [Sheet], features: [Feature], boxes: [Box]) -> Bool {
  every i in 0..features.size {
    if features[i].kind is not :label { show_all_of(sheets, boxes[i]) }
  }
}

pub spec fn show_all_of(sheets: [Sheet], box: Box) -> Bool {
  every x in box.across.low..=box.across.high, y in box.down.low..=box.down.high {
    any sheet in sheets { shows_dot(sheet.window, x, y) }
  }
}

// Every doorway and label that a page can hold is whole on one. A doorway includes its ends.
pub spec fn keep_whole(
  sheets: [Sheet],
  features: [Feature],
  boxes: [Box],
  cells: Int,
  lines: Int,
) -> Bool {
  every i in 0..features.size {
    if features[i].kind is not :wall and page_can_hold(boxes[i], cells, lines) {
      any sheet in sheets { shows_whole(sheet.window, boxes[i]) }
    }
  }
}

// A doorway that a page could hold in the `tight` layout isn't stretched until none can.
pub spec fn stretches_no_doorway(
  features: [Feature],
  tight: [Box],
  boxes: [Box],
  cells: Int,
  lines: Int,
) -> Bool {
  tight.size == features.size and boxes.size == features.size and every i in 0..features.size {
    if features[i].kind is :doorway and page_can_hold(tight[i], cells, lines) {
      page_can_hold(boxes[i], cells, lines)
    }
  }
}

pub spec fn page_can_hold(box: Box, cells: Int, lines: Int) -> Bool {
  box.across.high / 2 - box.across.low / 2 + 1 <= cells
    and box.down.high / 3 - box.down.low / 3 + 3 <= lines
}

pub spec fn shows_whole(window: Box, box: Box) -> Bool {
  shows_dot(window, box.across.low, box.down.low)
    and shows_dot(window, box.across.high, box.down.high)
}

pub spec fn shows_dot(window: Box, x: Int, y: Int) -> Bool {
  2 * window.across.low <= x < 2 * (window.across.high + 1)
    and 3 * window.down.low <= y < 3 * (window.down.high + 1)
}

// A finished page, with its heading, is neither wider nor longer than the paper.
pub spec fn is_on_paper(lines: [List<Cell>], settings: Settings) -> Bool {
  lines.size <= settings.lines and every line in lines { line.size <= settings.cells }
}

// The heading of a map with this number wouldn't fit on the narrowest page.
pub const too_many_maps = 10_000_000

// The rest are about the `lines` of cells that are drawn for one `window`.

pub spec fn is_map_of(lines: [List<Cell>], window: Box, marks: [Mark]) -> Bool {
  fills_window(lines, window)
    and raises_walls_and_posts(lines, window, marks)
    and spells_labels(lines, window, marks)
}

pub spec fn fills_window(lines: [List<Cell>], window: Box) -> Bool {
  lines.size == window.down.high - window.down.low + 1
    and every line in lines { line.size == window.across.high - window.across.low + 1 }
}

// Apart from the cells of whole labels, a dot is raised just where a wall or a post is.
pub spec fn raises_walls_and_posts(lines: [List<Cell>], window: Box, marks: [Mark]) -> Bool {
  every line in 0..lines.size, cell in 0..lines[line].size, column in 0..2, row in 0..3 {
    (x, y) = (2 * (window.across.low + cell) + column, 3 * (window.down.low + line) + row)
    is_in_whole_label(x, y, window, marks)
      or is_raised(lines[line][cell], column, row) == has_wall_or_post(x, y, marks)
  }
}

pub spec fn has_wall_or_post(x: Int, y: Int, marks: [Mark]) -> Bool {
  any mark in marks {
    (mark.kind is :wall and has_point(mark.dots, x, y))
      or (mark.kind is :doorway and mark.has_posts and is_next_to_end(x, y, mark.dots))
  }
}

pub spec fn is_next_to_end(x: Int, y: Int, doorway: Box) -> Bool {
  Box { across, down } = doorway
  has_point(doorway, x, y)
    and (x - across.low + y - down.low == 1 or across.high - x + down.high - y == 1)
}

pub spec fn is_in_whole_label(x: Int, y: Int, window: Box, marks: [Mark]) -> Bool {
  any label in marks {
    label.kind is :label and shows_whole(window, label.dots) and has_point(label.dots, x, y)
  }
}

// Dots 1 to 3 run down a cell's left column, and 4 to 6 down its right.
pub spec fn is_raised(cell: Cell, column: Int, row: Int) -> Bool {
  bit: u8 = match (column, row) {
    (0, 0) => 1
    (0, 1) => 2
    (0, 2) => 4
    (1, 0) => 8
    (1, 1) => 16
    else => 32
  }

  (cell & bit) != 0
}

// A label that's whole in the window has just the cells of its code.
pub spec fn spells_labels(lines: [List<Cell>], window: Box, marks: [Mark]) -> Bool {
  every label in marks {
    if label.kind is :label and shows_whole(window, label.dots) { spells(lines, window, label) }
  }
}

pub spec fn spells(lines: [List<Cell>], window: Box, label: Mark) -> Bool {
  line = label.dots.down.low / 3 - window.down.low
  first = label.dots.across.low / 2 - window.across.low
  label.code is some(code)
    and 0 <= line < lines.size
    and 0 <= first <= lines[line].size - cells_of(code)
    and every at in 0..cells_of(code) {
      braille.is_sign_of(lines[line][first + at], sign_at(code, at))
    }
}
