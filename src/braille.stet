// Six-dot braille cells.

// Bit 0 is dot 1, and so on. Dots 1 to 3 run down the left column, and 4 to 6 down the right.
pub type Cell = u8 where it < 64

// North American Braille ASCII: the character at each index stands for that cell.
const ascii = ` A1B'K2L@CIF/MSP"E3H9O6R^DJG>NTQ,*5<-U8V.%[$+X!&;:4\0Z7(_?W]#Y)=`

pub fn to_unicode(cells: [Cell]) -> Text {
  var text = ""
  for cell in cells { text.push_char(Char.of(0x2800 + u32(cell)) else never) }
  text
}

pub fn to_ascii(cells: [Cell]) -> Text {
  var text = ""
  for cell in cells { text.push_char(Char(ascii[cell])) }
  text
}

// Reads Braille ASCII, in which a letter of either case is that letter's cell.
pub fn from_ascii(text: Str) -> List<Cell> {
  claim result.size == text.size
  claim every at in 0..text.size { is_sign_of(result[at], text[at]) }

  text.bytes.map(byte => Cell(ascii.find(byte.upper_ascii()) else panic("not Braille ASCII")))
}

pub spec fn is_sign_of(cell: Cell, byte: u8) -> Bool { ascii[cell] == byte.upper_ascii() }

// The cell that has just one dot raised.
pub fn dot(column: Int, row: Int) -> Cell {
  require 0 <= column < 2, 0 <= row < 3

  Cell(1 << (3 * column + row))
}

test "the alphabet" {
  expect to_unicode(from_ascii("abcdefghijklmnopqrstuvwxyz")) == "⠁⠃⠉⠙⠑⠋⠛⠓⠊⠚⠅⠇⠍⠝⠕⠏⠟⠗⠎⠞⠥⠧⠺⠭⠽⠵"
}

// An embosser reads walls by this table too, and a round trip wouldn't show two signs swapped.
test "all of Braille ASCII, in the standard's order" {
  characters = List.filled_by(64, index => "{Char(u8(' ' + index))}").join("")
  signs = "\u{2800}⠮⠐⠼⠫⠩⠯⠄⠷⠾⠡⠬⠠⠤⠨⠌⠴⠂⠆⠒⠲⠢⠖⠶⠦⠔⠱⠰⠣⠿⠜⠹⠈⠁⠃⠉⠙⠑⠋⠛⠓⠊⠚⠅⠇⠍⠝⠕⠏⠟⠗⠎⠞⠥⠧⠺⠭⠽⠵⠪⠳⠻⠘⠸"
  expect to_unicode(from_ascii(characters)) == signs
  expect to_ascii(from_ascii(characters)) == characters
}

test "dots are numbered down each column" {
  expect to_unicode([dot(0, 0), dot(0, 2), dot(1, 0), dot(1, 2)]) == "⠁⠄⠈⠠"
}
