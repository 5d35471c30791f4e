// Spells text in uncontracted Unified English Braille. The signs here are written in Braille ASCII.
import unicode
import ./braille { Cell }

pub data NoSign { character: Char }

// A word begins afresh, so a line may break between any two.
pub fn spell_word(word: Str) -> List<Cell> {
  claim if word.bytes.all(byte => byte is '0'..='9') { succeeds and result.size <= word.size + 1 }

  var cells = List<Cell>(), is_in_number = false
  for character in word.chars {
    invariant if word.bytes.all(byte => byte is '0'..='9') {
      _rest.bytes.all(byte => byte is '0'..='9')
        and cells.size + _rest.size == word.size + if is_in_number { 1 } else { 0 }
    }

    var sign = ""
    if character.to_digit(10) is some(digit) {
      if not is_in_number { sign = "#" }
      sign.push_char(Char("jabcdefghi"[digit]))
      is_in_number = true
    } else {
      // Without this indicator, the a of 12a would be read as another digit.
      if is_in_number and character is 'a'..='j' { sign = ";" }
      sign += symbol(character) else letter(character) else fail NoSign { character }
      is_in_number = is_in_number and character is '.' | ','
    }

    cells += braille.from_ascii(sign)
  }

  cells
}

// Whether two names are the same in print, or else in braille, which has one sign for all kinds of
// apostrophe, and one for all hyphens.
pub fn read_alike(a: Str, b: Str) -> Bool {
  a == b or ((a.words().map(spell_word) == b.words().map(spell_word)) catch _ { false })
}

// Cuts a word into pieces of at most `width` cells. Each is spelled as a word of its own, so that
// it reads right at the start of a line.
pub fn spell_in_pieces(word: Str, width: Size) -> List<List<Cell>> {
  claim if succeeds {
    every piece in result { piece.size <= width }
  }

  var pieces = List<List<Cell>>(), rest = word
  while not rest.is_empty() {
    (cells, end) = first_piece(rest, width)
    pieces.push(cells)
    rest = rest[end..]
  }

  pieces
}

// Returns the cells of the longest start of `word` that fits, and where in `word` it ends. It ends
// inside a number only if that number fills it.
fn first_piece(word: Str, width: Size) -> (List<Cell>, Int) {
  claim if succeeds { result.0.size <= width }

  var piece: (List<Cell>, Int)? = none, has_clean_end = false
  for (at, character) in unicode.char_indices(word) {
    end = at + character.utf8_size()
    cells = spell_word(word[..end])
    if cells.size > width { break }
    if not is_inside_number(word, end) { has_clean_end = true } else if has_clean_end { continue }

    piece = (cells, end)
  }

  piece else panic("a line has room for any one sign")
}

const number_marks = ascii_set(".,")

fn is_inside_number(word: Str, at: Int) -> Bool {
  word[..at].trim_chars(number_marks).bytes.last() is some('0'..='9')
    and word[at..].trim_chars(number_marks).get(0) is some('0'..='9')
}

// A capital's indicator comes first, then any accents, and then the letter.
fn letter(character: Char) -> Text? {
  parts = unicode.nfd("{character}").char_list()
  if parts[0] is not 'a'..='z' | 'A'..='Z' { return none }
  var sign: Text = if parts[0] is 'A'..='Z' { "," } else { "" }
  for mark in parts[1..] { sign += try accent(mark) }
  "{sign}{parts[0]}"
}

table accent(mark: Char) -> Str? {
  '\u{300}' => "^*"  // grave
  '\u{301}' => "^/"  // acute
  '\u{302}' => "^%"  // circumflex
  '\u{303}' => "^]"  // tilde
  '\u{304}' => "@-"  // macron
  '\u{308}' => "^3"  // diaeresis
  '\u{30a}' => "^$"  // ring
  '\u{30c}' => "^+"  // caron
  '\u{327}' => "^&"  // cedilla
  else      => none
}

table symbol(character: Char) -> Str? {
  ','                              => "1"
  ';'                              => "2"
  ':'                              => "3"
  '.'                              => "4"
  '!'                              => "6"
  '?'                              => "8"
  '\'' or '\u{2018}' or '\u{2019}' => "'"
  '"'                              => ",7"
  '\u{201c}'                       => "8"
  '\u{201d}'                       => "0"
  '-' or '\u{2010}' or '\u{2011}'  => "-"
  '\u{2012}'..='\u{2015}'          => ",-"
  '('                              => `"<`
  ')'                              => `">`
  '['                              => ".<"
  ']'                              => ".>"
  '{'                              => "_<"
  '}'                              => "_>"
  '<'                              => "@<"
  '>'                              => "@>"
  '/'                              => "_/"
  '\\'                             => "_*"
  '|'                              => `_\`
  '&'                              => "@&"
  '@'                              => "@a"
  '$'                              => "@s"
  '#'                              => "_?"
  '%'                              => ".0"
  '+'                              => `"6`
  '='                              => `"7`
  '*'                              => `"9`
  '_'                              => ".-"
  '~'                              => "@9"
  '^'                              => "@5"
  '`'                              => ".*"
  else                             => none
}

fn spelled(word: Str) -> Text { braille.to_unicode(spell_word(word)) }

expect spelled("Men's") == "⠠⠍⠑⠝⠄⠎"
expect spelled("‘Old’") == "⠄⠠⠕⠇⠙⠄"
expect spelled("(Café)") == "⠐⠣⠠⠉⠁⠋⠘⠌⠑⠐⠜"
expect spelled("1290") == "⠼⠁⠃⠊⠚"
expect spelled("12a") == "⠼⠁⠃⠰⠁"
expect spelled("1.5m") == "⠼⠁⠲⠑⠍"
expect spelled("1-2") == "⠼⠁⠤⠼⠃"
expect spelled("a門") fails NoSign { character: '門' }

test "every printable ASCII character has its own sign" {
  signs = List.filled_by(94, index => spelled("{Char(u8(33 + index))}"))
  expect Set.of(signs).size == 94
}

test "every curly quote, and every typographic hyphen and dash, has its sign" {
  (characters, sign) = each(
    ("\u{2010}\u{2011}", "⠤"),
    ("\u{2012}\u{2013}\u{2014}\u{2015}", "⠠⠤"),
    ("‘’", "⠄"),
    ("“", "⠦"),
    ("”", "⠴"),
  )
  expect spelled(characters) == sign.repeat(characters.char_count())
}
