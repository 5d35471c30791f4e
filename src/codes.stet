// Chooses the short label that stands for each name on the map.
part codes_proof

import unicode
import ./numbers { Digits }
import ./page_promises { cells_of, feel_alike, is_letters, sign_at }

pub type Code = number(Digits) | letters(Letters)
pub type Letters = Text where it.size > 0

pub fn Code.cells(self) -> Int {
  claim result == cells_of(self)

  match self {
    :number(digits) => 1 + digits.size
    :letters(letters) => letters.size
  }
}

// The code's cells, in Braille ASCII.
pub fn Code.signs(self) -> Text {
  claim result.size == cells_of(self)
  claim every at in 0..result.size { result[at] == sign_at(self, at) }

  match self {
    :number(digits) => numbers.signs_for(digits)
    :letters(letters) => letters
  }
}

// The code as the key prints it.
pub fn Code.print(self) -> Str {
  match self {
    :number(digits) => digits
    :letters(letters) => letters
  }
}

// A name that's given twice gets one code. Part of a number would read as another room's, so a
// number is only used if a line of `line_cells` holds all of it, with its sign.
pub fn choose(names: [Text], uses_numbers: Bool, line_cells: Size) -> Map<Text, Code> {
  claim every name in names {
    result.get(name) is some(code)
      and page_promises.is_true_to(code, name)
      and (code is :number(..))
        == (uses_numbers and numbers.owns_number(name, names, line_cells - 1))
  }

  claim every _, code in result { 2 <= cells_of(code) <= max(line_cells, 12) }
  claim every name, code in result {
    every other, other_code in result { name == other or not feel_alike(code, other_code) }
  }

  numbered = if uses_numbers { numbers.own_numbers(names, line_cells - 1) } else { Map() }
  others = Set.of(names.filter(name => not numbered.has(name)))
  size = letters_for(others.size)
  lettered = assign(in_turn(others, size, uses_numbers), size)
  codes = Map.of(names, name => (name, code_of(name, numbered, lettered)))
  proof codes_differ(codes, names, line_cells - 1, numbered, lettered)
  codes
}

fn code_of(name: Str, numbered: Map<Text, Text>, lettered: Map<Text, Text>) -> Code {
  claim is_from(result, name, numbered, lettered)

  if numbered.get(name) is some(digits) { return :number(digits) }
  :letters(lettered.get(name) else panic("every name has a number or letters"))
}

// Codes have two letters, unless that many `names` would run out of them.
fn letters_for(names: Size) -> Int {
  claim 2 <= result <= 12

  var letters = 2
  while 26.pow(letters) - 10.pow(letters) < names { letters += 1 }

  letters
}

// The order in which names choose their letters. The earliest name that spells each code, such as
// W.C., is first, since a reader would take wc for it anyway. Those whose numbers couldn't be used
// are last, so that they take no letters from the rest.
fn in_turn(names: Set<Text>, letters: Int, uses_numbers: Bool) -> List<Text> {
  claim every name in names { result.has(name) }
  claim every name in result { names.has(name) }

  var first = List<Text>(), middle = List<Text>(), last = List<Text>(), spelled = Set<Text>()
  for name in names {
    code = letters_of(name)
    if is_only_letters(name) and code.size == letters and is_free(code, spelled) {
      spelled.add(code)
      first.push(name)
    } else if uses_numbers and numbers.number_in(name) is not none {
      last.push(name)
    } else {
      middle.push(name)
    }
  }

  first + middle + last
}

const alphabet = "abcdefghijklmnopqrstuvwxyz"

// Gives each name in turn its best reminder that's still free, or else the next code that is.
fn assign(names: [Text], letters: Int) -> Map<Text, Text> {
  proved require 2 <= letters <= 12
  claim every name in names { result.has(name) }
  claim every name, code in result {
    names.has(name) and code.size == letters and is_letters(code)
  }

  claim every name, code in result {
    every other, other_code in result { code != other_code or name == other }
  }

  var by_name = Map<Text, Text>(), taken = Set<Text>(), serial = 0
  for name in names {
    invariant are_codes(by_name, letters, taken)

    var code: Text =
      reminders(name, letters).first_where(each_code => is_free(each_code, taken)) else ""
    while not is_free(code, taken) {
      invariant (code == "" or code.size == letters) and is_letters(code)

      code = spell(serial, letters)
      serial += 1
    }

    taken.add(code)
    by_name[name] = code
  }

  by_name
}

// The letters a to j have no dot in the bottom row. A code made only of those, such as cc, can feel
// like a piece of wall, and gives the finger nothing to find the line by.
fn is_free(code: Str, taken: Set<Text>) -> Bool {
  code.bytes.any(letter => letter >= 'k') and not taken.has(code)
}

// Codes that would remind a reader of the name, best first: its initials, its first letters, and
// then its first letters with another ending. So a name that spells a code has that one first.
fn reminders(name: Str, letters: Int) -> List<Text> {
  claim every code in result { code.size == letters and is_letters(code) }

  words = unicode.nfd(name).split(' ').map(word => letters_of(word)).filter(word => word != "")
  initials = words.map(word => Text(word[..1])).join("")
  spelling = words.join("")
  prove every word in words { is_letters(word) }
  prove is_letters(spelling)
  var codes = List<Text>()
  if initials.size >= letters { codes.push(initials[..letters]) }
  if spelling.size >= letters - 1 {
    stem = spelling[..letters - 1]
    for ending in (spelling[letters - 1..] + alphabet).chars {
      invariant _rest.is_ascii() and is_letters(_rest)

      codes.push("{stem}{ending}")
    }
  }

  codes
}

// Spaces and full stops don't count.
fn is_only_letters(name: Str) -> Bool {
  name.bytes.all(byte => byte is 'a'..='z' | 'A'..='Z' | ' ' | '.')
}

fn letters_of(word: Str) -> Text {
  claim result.is_ascii() and is_letters(result)

  var letters = ""
  for c in word.lower_ascii().chars {
    if c is 'a'..='z' { letters.push_char(c) }
  }

  letters
}

// Counts aa, ab, ac and so on.
fn spell(serial: Int, letters: Int) -> Text {
  claim letters < 0 or result.size == letters
  claim is_letters(result)

  var code = ""
  for place in reverse 0..letters { code.push_char(Char(alphabet[serial / 26.pow(place) % 26])) }
  code
}
