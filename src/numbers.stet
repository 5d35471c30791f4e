// Finds the number in a name such as Room 101, and spells it for the map.
import ./page_promises { has_number, is_number_of, number_starts_at, share_number }

pub type Digits = Text where it.size > 0 and it.bytes.all(byte => byte is '0'..='9')

// A name's number is its last word, if that's only digits. It stays as text, since it may have
// leading zeros, and be too large for an Int.
pub fn number_in(name: Str) -> Text? {
  claim if result is some(digits) { is_number_of(digits, name) }
  claim every start in 0..name.size {
    if number_starts_at(start, name) { result is some(digits) and digits.size == name.size - start }
  }

  claim every digits: Text {
    if is_number_of(digits, name) { result == digits }
  }

  (first, last) = name.cut_last(' ')
  word = last else first
  if word != "" and word.bytes.all(byte => byte is '0'..='9') { word } else { none }
}

// The number of each name, unless it has more than `most_digits`, or another name has it too.
pub fn own_numbers(names: [Text], most_digits: Int) -> Map<Text, Text> {
  claim every name, digits in result { is_number_of(digits, name) and digits.size <= most_digits }
  claim every name in names { result.has(name) == owns_number(name, names, most_digits) }

  repeated = repeated_numbers(names)
  var by_name = Map<Text, Text>()
  for name in names {
    invariant every given, digits in by_name {
      is_number_of(digits, given) and digits.size <= most_digits and not repeated.has(digits)
    }

    digits = number_in(name) else continue
    if digits.size <= most_digits and not repeated.has(digits) { by_name[name] = digits }
  }

  by_name
}

pub spec fn owns_number(name: Str, names: [Text], most_digits: Int) -> Bool {
  has_number(name, most_digits) and not names.any(other => share_number(name, other))
}

// The numbers that different names have. One name may be given any number of times.
fn repeated_numbers(names: [Text]) -> Set<Text> {
  claim every digits: Text { result.has(digits) == is_repeated(digits, names) }

  var first_names = Map<Text, Text>(), repeated = Set<Text>()
  for done, name in names {
    invariant every digits, first in first_names {
      names[..done].has(first) and is_number_of(digits, first)
    }

    invariant every digits: Text { repeated.has(digits) == is_repeated(digits, names[..done]) }
    invariant every earlier in names[..done], digits: Text {
      if is_number_of(digits, earlier) { first_names.has(digits) }
    }

    digits = number_in(name) else continue
    if first_names.get_or_insert(digits, name) != name { repeated.add(digits) }
  }

  repeated
}

spec fn is_repeated(digits: Str, names: [Text]) -> Bool {
  any a in names, b in names {
    a != b and is_number_of(digits, a) and is_number_of(digits, b)
  }
}

// The number sign and then each digit's letter, in Braille ASCII.
pub fn signs_for(digits: Str) -> Text {
  proved require every digit in digits.bytes { '0' <= digit <= '9' }
  claim result.size == digits.size + 1 and result[0] == '#'
  claim every at in 0..digits.size { result[at + 1] == page_promises.letter_for(digits[at]) }

  var signs = "#"
  for digit in digits.bytes { signs.push_char(Char("jabcdefghi"[digit - '0'])) }
  signs
}

// Sorts numbers from the lowest, and those that are equal by how many digits they have.
pub fn rank(digits: Str) -> (Int, Str, Int) {
  significant = digits[digits.bytes.skip(0, "0")..]
  (significant.size, significant, digits.size)
}
