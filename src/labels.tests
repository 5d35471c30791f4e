// Which label each name gets.
import server/scenarios
import ./fitting { Settings }
import ./key
import ./plans { atlas_of }
import ./running { expect_run, printed }

// The label of each name, on the narrowest page. The doorway's name has a number too.
fn labels_of(names: [Text], numbers: Bool) -> Map<Text, Text> {
  lines = List.filled_by(names.size, i => "label 1 {i} {names[i]}")
  plan = "wall 0 0 0 1\ndoor 0 0.4 0 0.6 Gate 7\n{lines.join("\n")}"
  entries = key.entries(atlas_of(plan, Settings { cells: 12, numbers }))
  Map.of(names, name => {
    entry = entries.first_where(line => line.contains(": {name}, ")) else panic("it's lost")
    (name, Text(entry.cut(':').0))
  })
}

type Noun = room | robing | stair

// The last two are the longest number that a line can hold, and the shortest that it can't.
table Ending | digits: Str {
  word       | ""
  seven      | "7"
  padded     | "07"
  longer     | "17"
  longest    | "12345678901"
  too_long   | "123456789012"
}

data Place { noun: Noun, ending: Ending }

fn Place.name(self) -> Text { "{@noun.name} {@ending.digits}".trim() }

test "a number labels a name just if it fits, and stands for no other" (places: List<Place>) {
  labels = labels_of(places.map(place => place.name()), numbers: true)
  expect Set.of(labels.values()).size == labels.size

  var first = List<Text>(), last = List<Text>()
  for place in places {
    is_shared = places.any(other => other.ending == place.ending and other != place)
    if place.ending is :word {
      first.push(place.name())
    } else if place.ending is :too_long or is_shared {
      last.push(place.name())
    } else {
      expect labels.get(place.name()) == place.ending.digits
    }
  }

  // The rest have the letters that they'd get in a plan of their own, in this order.
  for name, letters in labels_of(first + last, numbers: false) {
    expect labels.get(name) == letters
  }
}

test "a name that spells a label gets it, or the earliest such name does" with scenarios {
  plan = """
    room 0 0 4 4 Wine cellar
    room 4 0 8 4 W.C.
    room 8 0 12 4 WC
    """
  key = """
    Floor plan
    1 map, 0 doorways. Not to scale.
    Raised lines are walls. Doorways are breaks in them.
    Count lines from the map's heading, which is line 1.

    Labels
    wa: WC, line 6, cells 19 to 20.
    wc: W.C., line 6, cells 11 to 12.
    wi: Wine cellar, line 6, cells 4 to 5.
    """
  map = """
    ⠍⠁⠏.⠼⠁.⠕⠋.⠼⠁

    ⠏⠉⠉⠉⠉⠉⠉⠹⠉⠉⠉⠉⠉⠉⠉⠏⠉⠉⠉⠉⠉⠉⠹
    ⠇......⠸.......⠇......⠸
    ⠇......⠸.......⠇......⠸
    ⠇..⠺⠊..⠸..⠺⠉...⠇..⠺⠁..⠸
    ⠇......⠸.......⠇......⠸
    ⠧⠤⠤⠤⠤⠤⠤⠼⠤⠤⠤⠤⠤⠤⠤⠧⠤⠤⠤⠤⠤⠤⠼
    """
  expect_run("--cells 24 --lines 9", plan, printed(key, map))
}

test "with --gap 1, a blank cell still parts a label from a wall on its line" with scenarios {
  plan = """
    room 0 0 2 8 Art
    room 2 0 20 8 Hall
    """
  key = """
    Floor plan
    1 map, 0 doorways. Not to scale.
    Raised lines are walls. Doorways are breaks in them.
    Count lines from the map's heading, which is line 1.

    Labels
    ar: Art, line 6, cells 3 to 4.
    hl: Hall, line 6, cells 14 to 15.
    """
  map = """
    ⠍⠁⠏.⠼⠁.⠕⠋.⠼⠁

    ⠏⠉⠉⠉⠉⠏⠉⠉⠉⠉⠉⠉⠉⠉⠉⠉⠉⠉⠉⠉⠉⠉⠉⠇
    ⠇....⠇.................⠇
    ⠇....⠇.................⠇
    ⠇.⠁⠗.⠇.......⠓⠇........⠇
    ⠇....⠇.................⠇
    ⠇....⠇.................⠇
    ⠓⠒⠒⠒⠒⠓⠒⠒⠒⠒⠒⠒⠒⠒⠒⠒⠒⠒⠒⠒⠒⠒⠒⠃
    """
  expect_run("--gap 1 --cells 24 --lines 12", plan, printed(key, map))
}
