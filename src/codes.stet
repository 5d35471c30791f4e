// Chooses the short label that stands for each name on the map.
import unicode
import ./page_promises { is_letters }

// Every code has `letters` letters, and no two names have the same one.
pub data Codes { letters: Int, by_name: Map<Text, Text> }

const alphabet = "abcdefghijklmnopqrstuvwxyz"

// A name that's given twice gets one code. Codes have two letters, unless those would run out.
pub fn assign(names: [Text]) -> Codes {
  claim 2 <= result.letters <= 12
  claim every name in names { result.by_name.has(name) }
  claim every _, code in result.by_name { code.size == result.letters and is_letters(code) }
  claim every name, code in result.by_name {
    every other, other_code in result.by_name { code != other_code or name == other }
  }

  distinct_names = Set.of(names)
  var letters = 2
  while 26.pow(letters) - 10.pow(letters) < distinct_names.size {
    invariant 2 <= letters <= 12

    letters += 1
  }

  // A name such as W.C. chooses first, since a reader would take the code wc for it anyway.
  var by_name = Map<Text, Text>(), taken = Set<Text>()
  for name in distinct_names {
    invariant are_codes(by_name, letters, taken)

    code = letters_of(name)
    if is_only_letters(name) and code.size == letters and is_free(code, taken) {
      taken.add(code)
      by_name[name] = code
    }
  }

  var serial = 0
  for name in distinct_names {
    invariant are_codes(by_name, letters, taken)

    if by_name.has(name) { continue }

    var code: Text =
      reminders(name, letters).first_where(each_code => is_free(each_code, taken)) else ""
    while not is_free(code, taken) {
      invariant (code == "" or code.size == letters) and is_letters(code)

      code = spell(serial, letters)
      serial += 1
    }

    taken.add(code)
    by_name[name] = code
  }

  Codes { letters, by_name }
}

// Each code so far has that many `letters`, is `taken`, and is only one name's.
spec fn are_codes(by_name: Map<Text, Text>, letters: Int, taken: Set<Text>) -> Bool {
  every name, code in by_name {
    code.size == letters
      and is_letters(code)
      and taken.has(code)
      and every other, other_code in by_name { code != other_code or name == other }
  }
}

// The letters a to j have no dot in the bottom row. A code made only of those, such as cc, can feel
// like a piece of wall, and gives the finger nothing to find the line by.
fn is_free(code: Str, taken: Set<Text>) -> Bool {
  code.bytes.any(letter => letter >= 'k') and not taken.has(code)
}

// Codes that would remind a reader of the name, best first: its initials, its first letters, and
// then its first letters with another ending.
fn reminders(name: Str, letters: Int) -> List<Text> {
  claim every code in result { code.size == letters and is_letters(code) }

  words = unicode.nfd(name).split(' ').map(word => letters_of(word)).filter(word => word != "")
  initials = words.map(word => Text(word[..1])).join("")
  spelling = words.join("")
  prove every word in words { is_letters(word) }
  prove is_letters(spelling)
  var codes = List<Text>()
  if initials.size >= letters { codes.push(initials[..letters]) }
  if spelling.size >= letters - 1 {
    stem = spelling[..letters - 1]
    for ending in (spelling[letters - 1..] + alphabet).chars {
      invariant _rest.is_ascii() and is_letters(_rest)

      codes.push("{stem}{ending}")
    }
  }

  codes
}

// Spaces and full stops don't count.
fn is_only_letters(name: Str) -> Bool {
  name.bytes.all(byte => byte is 'a'..='z' | 'A'..='Z' | ' ' | '.')
}

fn letters_of(word: Str) -> Text {
  claim result.is_ascii() and is_letters(result)

  var letters = ""
  for c in word.lower_ascii().chars {
    if c is 'a'..='z' { letters.push_char(c) }
  }

  letters
}

// Counts aa, ab, ac and so on.
fn spell(serial: Int, letters: Int) -> Text {
  claim letters < 0 or result.size == letters
  claim is_letters(result)

  var code = ""
  for place in reverse 0..letters { code.push_char(Char(alphabet[serial / 26.pow(place) % 26])) }
  code
}
