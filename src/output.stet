// Writes an atlas out, with a form feed between its pages.
import ./atlas { Atlas, Cells }
import ./braille

// The key is ordinary text, and the maps are Unicode braille.
pub fn as_text(maps: Atlas, cells: Cells) -> Text {
  var text = "{maps.title else "Floor plan"}\n"
  for name, code in maps.codes.by_name { text.add("{code}: {name}\n") }
  for index in 0..maps.sheets.size {
    text.add("\u{c}")
    for line in maps.page(index, cells) { text.add("{braille.to_unicode(line)}\n") }
  }

  text
}
