// Why no two names have the same label.
part of codes

// Each code so far has that many `letters`, is `taken`, and is only one name's.
spec fn are_codes(by_name: Map<Text, Text>, letters: Int, taken: Set<Text>) -> Bool {
  every name, code in by_name {
    code.size == letters
      and is_letters(code)
      and taken.has(code)
      and every other, other_code in by_name { code != other_code or name == other }
  }
}
