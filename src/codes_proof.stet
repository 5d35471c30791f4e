// Why no two names have the same label.
part of codes

// Each code so far has that many `letters`, is `taken`, and is only one name's.
spec fn are_codes(by_name: Map<Text, Text>, letters: Int, taken: Set<Text>) -> Bool {
  every name, code in by_name {
    code.size == letters
      and is_letters(code)
      and taken.has(code)
      and every other, other_code in by_name { code != other_code or name == other }
  }
}

spec fn is_from(
  code: Code,
  name: Str,
  numbered: Map<Text, Text>,
  lettered: Map<Text, Text>,
) -> Bool {
  match code {
    :number(digits) => numbered.get(name) is some(given) and given == digits
    :letters(letters) =>
      not numbered.has(name) and lettered.get(name) is some(given) and given == letters
  }
}

// A number's signs are never letters, and two numbers have the same signs just if they have the
// same digits.
proof fn codes_differ(
  codes: Map<Text, Code>,
  names: [Text],
  most_digits: Int,
  numbered: Map<Text, Text>,
  lettered: Map<Text, Text>,
) {
  require every name, code in codes { names.has(name) and is_from(code, name, numbered, lettered) }
  require every name, digits in numbered { page_promises.is_number_of(digits, name) }
  require every name in names {
    if numbered.has(name) { numbers.owns_number(name, names, most_digits) }
  }

  require every name, code in lettered {
    is_letters(code) and every other, other_code in lettered { code != other_code or name == other }
  }

  claim every name, code in codes {
    every other, other_code in codes { name == other or not feel_alike(code, other_code) }
  }

  prove every a: Code, b: Code {
    if feel_alike(a, b) and is_well_formed(a) and is_well_formed(b) { a == b }
  }
}

spec fn is_well_formed(code: Code) -> Bool {
  if code is :letters(letters) { is_letters(letters) }
}
