test "a code recalls its name, and has a dot in the bottom row" {
  codes = assign(["Waiting room", "Reception", "Records", "Café", "Reception", "Étage", "101"])
  expect codes.by_name.values() == ["wr", "re", "rc", "ck", "et", "ak"]
}

test "codes grow to three letters just when two run out" {
  (count, letters) = each((576, 2), (577, 3))
  codes = assign(List.filled_by(count, number => "Room {number}"))
  expect Set.of(codes.by_name.values()).size == count
  expect codes.letters == letters and codes.by_name.all((_, code) => code.size == letters)
}

test "any names get different codes of two letters" (names: List<Text>) {
  codes = assign(names).by_name
  expect names.all(name => codes.has(name))
  expect Set.of(codes.values()).size == codes.size
  expect codes.all((_, code) => code.size == 2 and code.bytes.all(byte => byte is 'a'..='z'))
}

// A name that's made of letters, with `filler` after each. Bits of `capitals` choose their case.
data Word { letters: [Letter; 3], size: Length, filler: Filler, capitals: u8 }

type Letter = a | c | w
type Length = Int where 1 <= it <= 3

// Some fillers leave a name just its letters.
table Filler | text: Str | is_ignored: Bool {
  nothing    | ""        | true
  space      | " "       | true
  stop       | "."       | true
  both       | ". "      | true
  hyphen     | "-"       | false
  digit      | "2"       | false
  accent     | "\u{301}" | false
  word       | "ine "    | false
}

fn Word.name(self) -> Text {
  var name = ""
  for at, letter in @letters[..@size] {
    name += if ((@capitals >> at) & 1) == 1 { letter.name.upper_ascii() } else { letter.name }
    name += @filler.text
  }

  name.trim()
}

// The label that it spells, if labels have that many `letters`. Only w has a dot in the bottom row.
fn Word.label(self, letters: Int) -> Text? {
  if @size != letters or not @filler.is_ignored or not @letters[..@size].has(:w) { return none }
  @letters[..@size].map(letter => letter.name).join("")
}

test "a label that any names spell goes to the earliest of them" (words: List<Word>) {
  crowd = List.filled_by(each(0, 577), number => "Ward {number}")
  codes = assign(crowd + words.map(word => word.name()))
  for word in words {
    expect codes.by_name.get(word.name()) is some(code) and code.bytes.any(letter => letter >= 'k')
    label = word.label(codes.letters) else continue
    earliest = words.first_where(other => other.label(codes.letters) == label) else word
    expect codes.by_name.get(earliest.name()) == label
  }
}

test "a name that isn't just a label's letters takes none from an earlier name" {
  name = each("W-C", "WC2", "WĆ", "WC!", "WCs", "W")
  expect assign(["Wine cellar", name]).by_name.get("Wine cellar") == "wc"
}
