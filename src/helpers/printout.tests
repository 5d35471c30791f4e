// Helps tests to read what the command printed, knowing only that. It shares no logic with the
// program.

pub type Dot = (Int, Int)

pub fn expect_maps_fit(printed: Str, cells: Int, lines: Int) {
  for page in printed.split('\u{c}').list()[1..] {
    expect page.lines().size <= lines
    expect page.lines().all(line => line.char_count() <= cells)
  }
}

fn numbers_in(text: Str) -> List<Int> {
  text.split_in(ascii_set(" ,.:;")).filter_map(word => word.to_int())
}

// The numbers of a phrase such as "line 3" or "cells 4 to 6".
fn run_after(place: Str, noun: Str) -> Dot {
  numbers = numbers_in((place.cut_text(noun).1 else panic("no {noun}")).cut(',').0.cut('.').0)
  (numbers[0], numbers[numbers.size - 1])
}

// The maps laid side by side as the key says. `origins` has the first cell of each.
pub data Table { key: List<Text>, maps: List<List<List<Char>>>, origins: List<Dot> }

pub fn Table.new(printed: Str) -> Table {
  pages = printed.split('\u{c}').list()
  key = pages[0].lines().map(line => Text(line))
  maps = pages[1..].map(page => page.lines()[2..].map(line => line.char_list()))
  joins = key.filter(entry => entry.starts_with("Map "))
  if joins.is_empty() { return Table { key, maps, origins: [(0, 0)] } }

  var columns = Strips {}, rows = Strips {}
  for index, line in joins {
    rows.note(numbers_in(line)[1], maps[index].size, overlap_after(line, "Below:"))
    columns.note(numbers_in(line)[2], maps[index][0].size, overlap_after(line, "Right:"))
  }

  origins = joins.map(line => (columns.start(numbers_in(line)[2]), rows.start(numbers_in(line)[1])))
  Table { key, maps, origins }
}

fn overlap_after(line: Str, word: Str) -> Int? {
  rest = try line.cut_text(word).1
  numbers_in(rest.cut('.').0).get(1) else 0
}

// What's known of the rows of maps, or of the columns, by their numbers in the key.
type Strips { sizes: Map<Int, Int> = Map(), overlaps: Map<Int, Int> = Map() }

// Maps in the same strip have to agree.
fn Strips.note(edit self, number: Int, size: Int, overlap: Int?) {
  known_size = @sizes.get_or_insert(number, size)
  expect known_size == size
  if overlap is some(cells) {
    known_overlap = @overlaps.get_or_insert(number, cells)
    expect known_overlap == cells
  }
}

// A reader would leave this many cells of the table bare for a strip that has no maps at all.
const bare_cells = 12

fn Strips.start(self, number: Int) -> Int {
  var start = 0
  for before in 1..number {
    start += (@sizes.get(before) else bare_cells) - (@overlaps.get(before) else 0)
  }

  start
}

fn raised_dots(cell: Char, column: Int, line: Int) -> List<Dot> {
  bits = List.filled_by(6, bit => Int(bit)).filter(bit => ((Int(cell) >> bit) & 1) == 1)
  bits.map(bit => (2 * column + bit / 3, 3 * line + bit % 3))
}

pub fn Table.dots_on(self, index: Size) -> Set<Dot> {
  (left, top) = @origins[index]
  var dots = Set<Dot>()
  for line, cells in @maps[index] {
    for column, cell in cells {
      if cell != '\u{2800}' { dots.extend(raised_dots(cell, left + column, top + line)) }
    }
  }

  dots
}

pub fn Table.dots(self) -> Set<Dot> {
  var dots = Set<Dot>()
  for index in 0..@maps.size { dots.add_all(@dots_on(index)) }
  dots
}

// The index of the map at a place that the key names.
pub fn Table.index_of(self, place: Str) -> Size {
  if @maps.size == 1 { 0 } else { run_after(place, "map").0 - 1 }
}

// The cells at a place that the key names, and all of their dots, raised or not.
pub fn Table.look_up(self, place: Str) -> (List<Char>, List<Dot>) {
  index = @index_of(place)
  (left, top) = @origins[index]
  var cells = List<Char>(), dots = List<Dot>()
  for line in run_after(place, "line").0 - 3..=run_after(place, "line").1 - 3 {
    for column in run_after(place, "cell").0 - 1..=run_after(place, "cell").1 - 1 {
      cells.push(@maps[index][line][column])
      dots += raised_dots('⠿', left + column, top + line)
    }
  }

  (cells, dots)
}

// Finds `name` in the key, checks that its label is where the key says, and returns its dots. A
// number has to be the one that ends the name.
pub fn Table.read_label(self, name: Str) -> List<Dot> {
  alphabet = "⠁⠃⠉⠙⠑⠋⠛⠓⠊⠚⠅⠇⠍⠝⠕⠏⠟⠗⠎⠞⠥⠧⠺⠭⠽⠵".char_list()
  entry = @key.first_where(line => line.contains(": {name},")) else panic("no label for {name}")
  (cells, area) = @look_up(entry)
  code = entry.cut(':').0
  if code[0].is_digit() {
    digits = "⠚⠁⠃⠉⠙⠑⠋⠛⠓⠊".char_list()
    expect name.words().last() == code
    expect cells[0] == '⠼' and cells[1..] == code.bytes.map(digit => digits[digit - '0'])
  } else {
    expect cells == code.bytes.map(letter => alphabet[letter - 'a'])
  }

  area
}

test "maps are laid out round those that were left out" {
  key = """
    Map 1: row 1, column 2. Below: map 3, overlapping by 1 line.
    Map 2: row 2, column 1. Right: map 3.
    Map 3: row 2, column 2. Left: map 2. Above: map 1, overlapping by 1 line.
    Map 4: row 2, column 4.
    """
  maps = ["⠁⠁\n⠁⠁", "⠁\n⠁\n⠁", "⠁⠁\n⠁⠁\n⠁⠁", "⠁\n⠁\n⠁"].map(map => "\u{c}⠍\n\n{map}\n")
  expect Table(key + maps.join("")).origins == [(1, 0), (0, 1), (1, 1), (3 + bare_cells, 1)]
}
