// Writes an atlas out, with a form feed between its pages.
import ./atlas { Atlas }
import ./braille
import ./fitting { Cells }
import ./key

// The key is ordinary text, and the maps are Unicode braille.
pub fn as_text(maps: Atlas, cells: Cells) -> Text {
  var text = key.entries(maps).join("\n") + "\n"
  for index in 0..maps.sheets.size {
    text.add("\u{c}")
    for line in maps.page(index, cells) { text.add("{braille.to_unicode(line)}\n") }
  }

  text
}
