// Writes an atlas out, with a form feed between its pages.
import ./atlas { Atlas }
import ./braille { Cell }
import ./fitting { Cells }
import ./key
import ./page_promises { is_on_paper, too_many_maps }
import ./routes { Route }
import ./spelling

// The key is ordinary text, and the maps are Unicode braille.
pub fn as_text(maps: Atlas, routes: [Route] = []) -> Text {
  var text = key.entries(maps, routes).join("\n") + "\n"
  for index in 0..maps.sheets.size {
    text.add("\u{c}")
    for line in maps.page(index) { text.add("{braille.to_unicode(line)}\n") }
  }

  text
}

// A Braille Ready File for an embosser, with the key spelled in braille too.
pub fn as_brf(maps: Atlas, routes: [Route] = []) -> Text {
  claim before brf_page(page) {
    maps.sheets.size >= too_many_maps or is_on_paper(page, maps.settings)
  }

  key_lines = key.entries(maps, routes).flat_map(entry => wrap(entry, maps.settings.cells))
  var text = ""
  for page in key_lines.chunks(maps.settings.lines) { text.add(brf_page(page)) }
  for index in 0..maps.sheets.size { text.add(brf_page(maps.page(index))) }
  text
}

fn brf_page(lines: [List<Cell>]) -> Text {
  lines.map(line => "{braille.to_ascii(line)}\r\n").join("") + "\u{c}"
}

// Lines after an entry's first are indented by this many cells.
const indent = 2

// Breaks an entry between its words, or inside one that's longer than a line.
fn wrap(entry: Str, width: Cells) -> List<List<Cell>> {
  claim if succeeds {
    every line in result { line.size <= width }
  }

  var lines = List<List<Cell>>(), line = List<Cell>()
  for word in entry.words() {
    whole = spelling.spell_word(word)
    room = if line.is_empty() { width } else { width - indent }
    pieces = if whole.size <= room {
      [whole]
    } else {
      spelling.spell_in_pieces(word, width - indent)
    }

    for index, piece in pieces {
      needs_space = not line.is_empty()
      if index > 0 or (needs_space and line.size + 1 + piece.size > width) {
        lines.push(replace(edit line, List.filled(indent, Cell(0))))
      } else if needs_space {
        line.push(0)
      }

      line.extend(piece)
    }
  }

  lines.push(line)
  lines
}

test "an entry wraps with a hanging indent" {
  expect wrap("the east wing stairs", 13).map(braille.to_ascii) == ["THE EAST WING", "  STAIRS"]
  expect wrap("an unpronounceable one", 12).map(braille.to_ascii)
    == ["AN", "  UNPRONOUNC", "  EABLE ONE"]
  expect wrap("", 12).map(braille.to_ascii) == [""]
}

test "a first word that only just fits on its line is left whole" {
  expect wrap("Kindergarten", each(13, 14, 15)).map(braille.to_ascii) == [",KINDERGARTEN"]
  expect wrap("Kindergarten", 12).map(braille.to_ascii) == [",KINDERGAR", "  TEN"]
}

type Letters = Int where 1 <= it <= 30

// Each word has its own letter, so a space between two that are the same is inside a word.
test "wrapping loses no letter, and puts spaces only between words" (sizes: List<Letters>) {
  words = List.filled_by(sizes.size, i => "{Char(u8('a' + i % 26))}".repeat(sizes[i]))
  lines = wrap(words.join(" "), each(12, 13, 20)).map(braille.to_ascii)
  expect lines.join("").replace(" ", "").lower_ascii() == words.join("")
  for line in lines {
    pieces = line.words().list()
    expect pieces.all(piece => piece.count(piece[..1]) == piece.size)
    expect Set.of(pieces.map(piece => piece[0])).size == pieces.size
  }
}

test "a long word breaks before its number, which would read as letters without its sign" {
  expect wrap("Seminar-2104", 12).map(braille.to_ascii) == [",SEMINAR-", "  #BAJD"]
}
