import server/scenarios
import ./fitting { Settings }
import ./key
import ./helpers/plans { atlas_of }
import ./helpers/running { expect_run, printed }

fn letters_by_name(names: [Text]) -> Map<Text, Text> {
  codes = choose(names, uses_numbers: false, line_cells: 40)
  Map.of_pairs(codes.map((name, code) => (name, code.signs())))
}

test "a code recalls its name, and has a dot in the bottom row" {
  codes =
    letters_by_name(["Waiting room", "Reception", "Records", "Café", "Reception", "Étage", "101"])
  expect codes.values() == ["wr", "re", "rc", "ck", "et", "ak"]
}

test "codes grow to three letters just when two run out" {
  (count, letters) = each((576, 2), (577, 3))
  codes = letters_by_name(List.filled_by(count, number => "Room {number}"))
  expect Set.of(codes.values()).size == count
  expect codes.all((_, code) => code.size == letters)
}

test "any names get different codes of two letters" (names: List<Text>) {
  codes = letters_by_name(names)
  expect names.all(name => codes.has(name))
  expect Set.of(codes.values()).size == codes.size
  expect codes.all((_, code) => code.size == 2 and code.bytes.all(byte => byte is 'a'..='z'))
}

// A name that's made of letters, with `filler` after each. Bits of `capitals` choose their case.
data Word { letters: [Letter; 3], size: Length, filler: Filler, capitals: u8 }

type Letter = a | c | w
type Length = Int where 1 <= it <= 3

// Some fillers leave a name just its letters.
table Filler | text: Str | is_ignored: Bool {
  nothing    | ""        | true
  space      | " "       | true
  stop       | "."       | true
  both       | ". "      | true
  hyphen     | "-"       | false
  digit      | "2"       | false
  accent     | "\u{301}" | false
  word       | "ine "    | false
}

fn Word.name(self) -> Text {
  var name = ""
  for at, letter in @letters[..@size] {
    name += if ((@capitals >> at) & 1) == 1 { letter.name.upper_ascii() } else { letter.name }
    name += @filler.text
  }

  name.trim()
}

// The label that it spells, if labels have that many `letters`. Only w has a dot in the bottom row.
fn Word.label(self, letters: Int) -> Text? {
  if @size != letters or not @filler.is_ignored or not @letters[..@size].has(:w) { return none }
  @letters[..@size].map(letter => letter.name).join("")
}

test "a label that any names spell goes to the earliest of them" (words: List<Word>) {
  (count, letters) = each((0, 2), (577, 3))
  crowd = List.filled_by(count, number => "Ward {number}")
  codes = letters_by_name(crowd + words.map(word => word.name()))
  for word in words {
    expect codes.get(word.name()) is some(code) and code.bytes.any(letter => letter >= 'k')
    label = word.label(letters) else continue
    earliest = words.first_where(other => other.label(letters) == label) else word
    expect codes.get(earliest.name()) == label
  }
}

test "a name that isn't just a label's letters takes none from an earlier name" {
  name = each("W-C", "WC2", "WĆ", "WC!", "WCs", "W")
  expect letters_by_name(["Wine cellar", name]).get("Wine cellar") == "wc"
}

// The label of each name, on the narrowest page. The doorway's name has a number too.
fn labels_of(names: [Text], numbers: Bool) -> Map<Text, Text> {
  lines = List.filled_by(names.size, i => "label 1 {i} {names[i]}")
  plan = "wall 0 0 0 1\ndoor 0 0.4 0 0.6 Gate 7\n{lines.join("\n")}"
  entries = key.entries(atlas_of(plan, Settings { cells: 12, numbers }))
  Map.of(names, name => {
    entry = entries.first_where(line => line.contains(": {name}, ")) else panic("it's lost")
    (name, Text(entry.cut(':').0))
  })
}

type Noun = room | robing | stair

// The last two are the longest number that a line can hold, and the shortest that it can't.
table Ending | digits: Str {
  word       | ""
  seven      | "7"
  padded     | "07"
  longer     | "17"
  longest    | "12345678901"
  too_long   | "123456789012"
}

data Place { noun: Noun, ending: Ending }

fn Place.name(self) -> Text { "{@noun.name} {@ending.digits}".trim() }

test "a number labels a name just if it fits, and stands for no other" (places: List<Place>) {
  labels = labels_of(places.map(place => place.name()), numbers: true)
  expect Set.of(labels.values()).size == labels.size

  var first = List<Text>(), last = List<Text>()
  for place in places {
    is_shared = places.any(other => other.ending == place.ending and other != place)
    if place.ending is :word {
      first.push(place.name())
    } else if place.ending is :too_long or is_shared {
      last.push(place.name())
    } else {
      expect labels.get(place.name()) == place.ending.digits
    }
  }

  // The rest have the letters that they'd get in a plan of their own, in this order.
  for name, letters in labels_of(first + last, numbers: false) {
    expect labels.get(name) == letters
  }
}

test "a name that spells a label gets it, or the earliest such name does" with scenarios {
  plan = """
    room 0 0 4 4 Wine cellar
    room 4 0 8 4 W.C.
    room 8 0 12 4 WC
    """
  key = """
    Floor plan
    1 map, 0 doorways. Not to scale.
    Raised lines are walls. Doorways are breaks in them.
    Count lines from the map's heading, which is line 1.

    Labels
    wa: WC, line 6, cells 19 to 20.
    wc: W.C., line 6, cells 11 to 12.
    wi: Wine cellar, line 6, cells 4 to 5.
    """
  map = """
    ⠍⠁⠏.⠼⠁.⠕⠋.⠼⠁

    ⠏⠉⠉⠉⠉⠉⠉⠹⠉⠉⠉⠉⠉⠉⠉⠏⠉⠉⠉⠉⠉⠉⠹
    ⠇......⠸.......⠇......⠸
    ⠇......⠸.......⠇......⠸
    ⠇..⠺⠊..⠸..⠺⠉...⠇..⠺⠁..⠸
    ⠇......⠸.......⠇......⠸
    ⠧⠤⠤⠤⠤⠤⠤⠼⠤⠤⠤⠤⠤⠤⠤⠧⠤⠤⠤⠤⠤⠤⠼
    """
  expect_run("--cells 24 --lines 9", plan, printed(key, map))
}
