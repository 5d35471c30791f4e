// Writes an atlas out, with a form feed between its pages.
import ./atlas { Atlas }
import ./braille { Cell }
import ./fitting { Cells, Settings }
import ./key
import ./spelling

// The key is ordinary text, and the maps are Unicode braille.
pub fn as_text(maps: Atlas, cells: Cells) -> Text {
  var text = key.entries(maps).join("\n") + "\n"
  for index in 0..maps.sheets.size {
    text.add("\u{c}")
    for line in maps.page(index, cells) { text.add("{braille.to_unicode(line)}\n") }
  }

  text
}

// A Braille Ready File for an embosser, with the key spelled in braille too.
pub fn as_brf(maps: Atlas, settings: Settings) -> Text {
  key_lines = key.entries(maps).flat_map(entry => wrap(entry, settings.cells))
  var text = ""
  for page in key_lines.chunks(settings.lines) { text.add(brf_page(page)) }
  for index in 0..maps.sheets.size { text.add(brf_page(maps.page(index, settings.cells))) }
  text
}

fn brf_page(lines: [List<Cell>]) -> Text {
  lines.map(line => "{braille.to_ascii(line)}\r\n").join("") + "\u{c}"
}

// Lines after an entry's first are indented by this many cells.
const indent = 2

// Breaks an entry between its words, or inside one that's longer than a line.
fn wrap(entry: Str, width: Cells) -> List<List<Cell>> {
  claim if succeeds {
    every line in result { line.size <= width }
  }

  var lines = List<List<Cell>>(), line = List<Cell>()
  for word in entry.words() {
    for piece in spelling.spell_word(word).chunks(width - indent) {
      if line.size + 1 + piece.size > width {
        lines.push(replace(edit line, List.filled(indent, Cell(0))))
      } else if not line.is_empty() {
        line.push(0)
      }

      line.extend(piece)
    }
  }

  lines.push(line)
  lines
}

test "an entry wraps with a hanging indent" {
  expect wrap("the east wing stairs", 13).map(braille.to_ascii) == ["THE EAST WING", "  STAIRS"]
  expect wrap("an unpronounceable one", 12).map(braille.to_ascii)
    == ["AN", "  UNPRONOUNC", "  EABLE ONE"]
  expect wrap("", 12).map(braille.to_ascii) == [""]
}
