// Reads a wrapped entry as a person would, who starts afresh on each line and after each space.

// One character of each shape that a sign can have, in Braille ASCII.
table Sign | print: Str | braille: Str {
  early    | "b"        | "B"
  late     | "x"        | "X"
  capital  | "B"        | ",B"
  accented | "é"        | "^/E"
  longest  | "Ǖ"        | ",^3@-U"
  slash    | "/"        | "_/"
  period   | "."        | "4"
  digit    | "2"        | "#B"
}

fn read_back(word: Str) -> Text {
  var text = "", at = 0, is_in_number = false
  while at < word.size {
    if is_in_number and word[at] is 'B' | '4' | ';' {
      if word[at] != ';' {
        text += if word[at] == 'B' { "2" } else { "." }
      }

      is_in_number = word[at] != ';'
      at += 1
      continue
    }

    sign = Sign.all.first_where(known => word[at..].starts_with(known.braille))
      else return "{text}(half a sign)"

    text += sign.print
    is_in_number = sign is :digit
    at += sign.braille.size
  }

  text
}

fn read_lines(entry: Str, width: Cells) -> List<Text> {
  lines = wrap(entry, width).map(braille.to_ascii)
  lines.map(line => line.words().map(word => read_back(word)).join(" "))
}

type Times = Int where 1 <= it <= 14

test "each line of an entry reads as what was written" (words: List<List<(Sign, Times)>>) {
  written = words.map(runs => runs.map(((sign, times)) => sign.print.repeat(times)).join(""))
  lines = read_lines(written.join(" "), each(12, 13, 20))
  expect lines.join("").replace(" ", "") == written.join("")
}

test "a number that fits on a line is never split, wherever in a word it is" {
  number = each("22", "22.222", "222222222")
  word = "x".repeat(each(0..25)) + number + each("", "bbbbbbbbbbbb")
  expect read_lines(each("", "x ") + word, 12).any(line => line.contains(number))
}
