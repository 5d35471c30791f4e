fn letters_by_name(names: [Text]) -> Map<Text, Text> {
  codes = choose(names, uses_numbers: false, line_cells: 40)
  Map.of_pairs(codes.map((name, code) => (name, code.signs())))
}

test "a code recalls its name, and has a dot in the bottom row" {
  codes =
    letters_by_name(["Waiting room", "Reception", "Records", "Café", "Reception", "Étage", "101"])
  expect codes.values() == ["wr", "re", "rc", "ck", "et", "ak"]
}

test "codes grow to three letters just when two run out" {
  (count, letters) = each((576, 2), (577, 3))
  codes = letters_by_name(List.filled_by(count, number => "Room {number}"))
  expect Set.of(codes.values()).size == count
  expect codes.all((_, code) => code.size == letters)
}

test "any names get different codes of two letters" (names: List<Text>) {
  codes = letters_by_name(names)
  expect names.all(name => codes.has(name))
  expect Set.of(codes.values()).size == codes.size
  expect codes.all((_, code) => code.size == 2 and code.bytes.all(byte => byte is 'a'..='z'))
}

// A name that's made of letters, with `filler` after each. Bits of `capitals` choose their case.
data Word { letters: [Letter; 3], size: Length, filler: Filler, capitals: u8 }

type Letter = a | c | w
type Length = Int where 1 <= it <= 3

// Some fillers leave a name just its letters.
table Filler | text: Str | is_ignored: Bool {
  nothing    | ""        | true
  space      | " "       | true
  stop       | "."       | true
  both       | ". "      | true
  hyphen     | "-"       | false
  digit      | "2"       | false
  accent     | "\u{301}" | false
  word       | "ine "    | false
}

fn Word.name(self) -> Text {
  var name = ""
  for at, letter in @letters[..@size] {
    name += if ((@capitals >> at) & 1) == 1 { letter.name.upper_ascii() } else { letter.name }
    name += @filler.text
  }

  name.trim()
}

// The label that it spells, if labels have that many `letters`. Only w has a dot in the bottom row.
fn Word.label(self, letters: Int) -> Text? {
  if @size != letters or not @filler.is_ignored or not @letters[..@size].has(:w) { return none }
  @letters[..@size].map(letter => letter.name).join("")
}

test "a label that any names spell goes to the earliest of them" (words: List<Word>) {
  (count, letters) = each((0, 2), (577, 3))
  crowd = List.filled_by(count, number => "Ward {number}")
  codes = letters_by_name(crowd + words.map(word => word.name()))
  for word in words {
    expect codes.get(word.name()) is some(code) and code.bytes.any(letter => letter >= 'k')
    label = word.label(letters) else continue
    earliest = words.first_where(other => other.label(letters) == label) else word
    expect codes.get(earliest.name()) == label
  }
}

test "a name that isn't just a label's letters takes none from an earlier name" {
  name = each("W-C", "WC2", "WĆ", "WC!", "WCs", "W")
  expect letters_by_name(["Wine cellar", name]).get("Wine cellar") == "wc"
}
