// Finds the number in a name such as Room 101, and spells it for the map.
import ./page_promises { is_number_of, number_starts_at, spells_number }

// A name's number is its last word, if that's only digits. It stays as text, since it may have
// leading zeros, and be too large for an Int.
pub fn number_in(name: Str) -> Text? {
  claim if result is some(digits) { is_number_of(digits, name) }
  claim every start in 0..name.size {
    if number_starts_at(start, name) { result is some(digits) and digits.size == name.size - start }
  }

  (first, last) = name.cut_last(' ')
  word = last else first
  if word != "" and word.bytes.all(byte => byte is '0'..='9') { word } else { none }
}

// The number of each name, unless it has more than `most_digits`, or another name has it too.
pub fn own_numbers(names: [Text], most_digits: Int) -> Map<Text, Text> {
  repeated = repeated_numbers(names)
  var by_name = Map<Text, Text>()
  for name in names {
    digits = number_in(name) else continue
    if digits.size <= most_digits and not repeated.has(digits) { by_name[name] = digits }
  }

  by_name
}

// The numbers that different names have. One name may be given any number of times.
fn repeated_numbers(names: [Text]) -> Set<Text> {
  var first_names = Map<Text, Text>(), repeated = Set<Text>()
  for name in names {
    digits = number_in(name) else continue
    if first_names.get_or_insert(digits, name) != name { repeated.add(digits) }
  }

  repeated
}

// The number sign and then each digit's letter, in Braille ASCII.
pub fn signs_for(digits: Str) -> Text {
  proved require every digit in digits.bytes { '0' <= digit <= '9' }
  claim spells_number(result, digits)

  var signs = "#"
  for digit in digits.bytes { signs.push_char(Char("jabcdefghi"[digit - '0'])) }
  signs
}

// Sorts numbers from the lowest, and those that are equal by how many digits they have.
pub fn rank(digits: Str) -> (Int, Str, Int) {
  significant = digits[digits.bytes.skip(0, "0")..]
  (significant.size, significant, digits.size)
}
