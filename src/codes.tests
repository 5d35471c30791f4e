test "a code recalls its name, and has a dot in the bottom row" {
  codes = assign(["Waiting room", "Reception", "Records", "Café", "Reception", "Étage", "101"])
  expect codes.by_name.values() == ["wr", "re", "rc", "ck", "et", "ak"]
}

test "codes grow to three letters just when two run out" {
  (count, letters) = each((576, 2), (577, 3))
  codes = assign(List.filled_by(count, number => "Room {number}"))
  expect Set.of(codes.by_name.values()).size == count
  expect codes.letters == letters and codes.by_name.all((_, code) => code.size == letters)
}

test "any names get different codes of two letters" (names: List<Text>) {
  codes = assign(names).by_name
  expect names.all(name => codes.has(name))
  expect Set.of(codes.values()).size == codes.size
  expect codes.all((_, code) => code.size == 2 and code.bytes.all(byte => byte is 'a'..='z'))
}
