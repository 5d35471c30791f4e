// These tests run the real main on a simulated machine.
import tasks
import server/scenarios { CommandResult, run_command, start_command }
import ./braille
import ./geometry { Axis }
import ./helpers/running { expect_run, with_tool }
import ./spelling

const hut = """
  title Hut
  room 0 0 4 3 Bunk room
  wall 4 0 6 0 6 3 4 3
  door 4 1 4 2
  door 1 3 2 3 Way in
  label 5 1 Stove
  """

const files: [(Str, [u8])] = [("hut", hut)]

test "reads a file, or standard input" with scenarios {
  with_tool(files, () => {
    from_file = run_command("hut")
    expect from_file.exit_code == 0 and from_file.stdout.contains("br: Bunk room, ")
    expect from_file.stdout.contains("⠃⠗")
    expect run_command(each("", "-"), input: hut) == from_file
  })
}

test "--brf has the same maps, after a key in braille, and keeps to the page" with scenarios {
  with_tool(files, () => {
    brf = run_command("hut --brf --cells 12 --lines 6").stdout
    expect brf.starts_with(",HUT\r\n") and brf.ends_with("\r\n\u{c}")
    pages = brf.trim_suffix("\u{c}").split('\u{c}').map(page => page.lines())
    expect pages.all(page => page.size <= 6 and page.all(line => line.size <= 12))

    text = run_command("hut --cells 12 --lines 6").stdout
    maps = text.split('\u{c}').map(page => page.lines().join("\n"))[1..]
    expect maps == pages.last_items(maps.size).map(page => {
      page.map(line => braille.to_unicode(braille.from_ascii(line))).join("\n")
    })
  })
}

test "a name in another script is fine as text, and is refused by --brf" with scenarios {
  with_tool(() => {
    expect run_command("", input: "room 0 0 1 1 門").stdout.contains("ak: 門")
    expect run_command("--brf", input: "room 0 0 1 1 門") == CommandResult {
      exit_code: 1,
      stderr: "touchplan: --brf has no braille for 門, so respell that name\n",
    }
  })
}

test "a plan with a mistake exits with 1, and prints no pages" with scenarios {
  with_tool(() => {
    expect run_command("", input: "")
      == CommandResult { exit_code: 1, stderr: "touchplan: the plan has no walls\n" }
    expect run_command("", input: "\nwall 0 0 0 0")
      == CommandResult { exit_code: 1, stderr: "touchplan: line 2: both ends are the same point\n" }

    scenarios.write_file("binary", [u8(0xff)])
    expect run_command("binary")
      == CommandResult { exit_code: 1, stderr: "touchplan: the plan isn't UTF-8 text\n" }
  })
}

test "doorways that cross are refused" with scenarios {
  plan = """
    room 0 0 10 10
    door 0 5 10 5
    door 5 0 5 10
    """
  stderr = "touchplan: line 3: this door crosses the one on line 2\n"
  expect_run("", plan, CommandResult { exit_code: 1, stderr })
}

test "a wrong option or a missing file exits with 2" with scenarios {
  with_tool(files, () => {
    expect run_command("x")
      == CommandResult { exit_code: 2, stderr: "touchplan: \"x\": no such file or folder\n" }
    expect run_command("hut --gap 0").exit_code == 2
    expect run_command("hut --lines 5 --door 5").exit_code == 0
    expect run_command("hut --lines 5 --door 6").stderr.contains("too small for one doorway")
  })
}

// Changes one byte of a valid input, or truncates the input there.
test "damaged input doesn't hang or crash the program" (position: u16, new_byte: u8?) {
  var input = copy hut.bytes
  index = Int(position) % input.size
  if new_byte is some(byte) { input[index] = byte } else { input.truncate(index) }
  options = each(
    Options { file: none, numbers: false, brf: true, from: none, to: [] },
    Options { file: none, numbers: false, brf: true, from: "Way in", to: ["Stove"] },
    Options { file: none, numbers: true, brf: true, from: none, to: [] },
  )
  _ = tasks.isolated(limits: tasks.Limits { cpu: :total(1s), memory: 1 << 28 }, () => {
    convert(input, options).size catch _ { 0 }
  })
}

test "a reader that goes away ends the tool with 141" with scenarios {
  with_tool(files, () => {
    process = start_command("hut")
    process.close_output()
    expect process.wait_for_exit(1m) == 141
  })
}

// The length of each blank stretch between raised dots, along the first map's top row of dots or
// down its left column.
fn blanks_along(axis: Axis, printed: Str) -> List<Int> {
  lines = printed.split('\u{c}').list()[1].lines()[2..].map(line => line.char_list())
  (cells, bits) = match axis {
    :across => (lines[0], List.filled_by(2, column => 3 * column))
    :down => (lines.map(line => line[0]), List.filled_by(3, row => Int(row)))
  }

  dots = cells.flat_map(cell => bits.map(bit => (Int(cell) >> bit) & 1))
  runs = dots.split_where(dot => dot == 1).map(run => Int(run.size))
  runs[..runs.size - 1].filter(size => size > 0)
}

// A long wall with a hairline crack and then a hairline door, which only the options can widen.
fn cracked_wall(axis: Axis) -> Str {
  match axis {
    :across => "wall 0 0 30 0\nwall 30.001 0 90 0\ndoor 60 0 60.001 0"
    :down => "wall 0 0 0 30\nwall 0 30.001 0 90\ndoor 0 60 0 60.001"
  }
}

test "--gap and --door reach the dots, and a doorway is as wide as a larger gap" with scenarios {
  axis = each(Axis.all)
  (options, gap, door) = each(
    ("", 2, 3),
    ("--gap 1", 1, 3),
    ("--door 7", 2, 7),
    ("--gap 1 --door 1", 1, 1),
    ("--gap 4 --door 9", 4, 9),
    ("--gap 5", 5, 5),
    ("--door 1", 2, 2),
    ("--gap 8 --door 4", 8, 8),
  )
  with_tool(() => {
    expect blanks_along(axis, run_command(options, input: cracked_wall(axis)).stdout) == [gap, door]
  })
}

test "--gap and --door reach the dots of a BRF file too" with scenarios {
  with_tool(() => {
    brf = run_command("--brf --gap 4 --door 9", input: cracked_wall(:across)).stdout
    map = brf.split('\u{c}').list()[1].lines().map(line => braille.from_ascii(line))
    expect blanks_along(:across, "\u{c}" + map.map(braille.to_unicode).join("\n")) == [4, 9]
  })
}

test "with --gap 1, a blank cell still parts a label from a wall on its line" with scenarios {
  plan = """
    room 0 0 2 8 Art
    room 2 0 20 8 Hall
    """
  key = """
    Floor plan
    1 map, 0 doorways. Not to scale.
    Raised lines are walls. Doorways are breaks in them.
    Count lines from the map's heading, which is line 1.

    Labels
    ar: Art, line 6, cells 3 to 4.
    hl: Hall, line 6, cells 14 to 15.
    """
  map = """
    ⠍⠁⠏.⠼⠁.⠕⠋.⠼⠁

    ⠏⠉⠉⠉⠉⠏⠉⠉⠉⠉⠉⠉⠉⠉⠉⠉⠉⠉⠉⠉⠉⠉⠉⠇
    ⠇....⠇.................⠇
    ⠇....⠇.................⠇
    ⠇.⠁⠗.⠇.......⠓⠇........⠇
    ⠇....⠇.................⠇
    ⠇....⠇.................⠇
    ⠓⠒⠒⠒⠒⠓⠒⠒⠒⠒⠒⠒⠒⠒⠒⠒⠒⠒⠒⠒⠒⠒⠒⠃
    """
  expect_run("--gap 1 --cells 24 --lines 12", plan, running.printed(key, map))
}

test "the page has to hold a doorway that's as wide as the gap" with scenarios {
  with_tool(files, () => {
    (page, widest) = each(("--lines 5", 5), ("--cells 12", 21))
    expect run_command("hut {page} --gap {widest}").exit_code == 0
    expect run_command("hut {page} --gap {widest + 1}").stderr.contains("too small for one doorway")
  })
}

test "a BRF file has the whole key and every map, however many pages they take" with scenarios {
  rooms = List.filled_by(30, i => "room {i} 0 {i + 1} 1 Room {i}\ndoor {i}.3 1 {i}.6 1 Door {i}")
  with_tool(() => {
    options = "--cells {each(12, 40)} --lines 5 {each("", "--from 'Door 3' --to 'Room 3'")}"
    text = run_command(options, input: rooms.join("\n")).stdout
      .split('\u{c}')
      .list()
      .map(page => Text(page))
    brf = run_command("{options} --brf", input: rooms.join("\n")).stdout
    pages = brf.trim_suffix("\u{c}").split('\u{c}').map(page => {
      page.lines().map(line => braille.to_unicode(braille.from_ascii(line)) + "\n").join("")
    })

    key_pages = pages.size - (text.size - 1)
    expect pages[key_pages..] == text[1..]
    expect pages[..key_pages].join("").replace("\n", "").replace("\u{2800}", "")
      == text[0].words().map(word => braille.to_unicode(spelling.spell_word(word))).join("")
  })
}

fn failed_run(arguments: Str, plan: Str = hut) -> (Int, Text) {
  outcome = run_command(arguments, input: plan)
  expect outcome.stdout == ""
  (outcome.exit_code, outcome.stderr.trim_prefix("touchplan: ").trim_end())
}

test "a route that can't be given is refused, by the name at fault" with scenarios {
  with_tool(() => {
    expect failed_run("--from 'Way in'") == (2, "--from Way in needs a --to")
    expect failed_run("--to Stove") == (2, "--to Stove needs a --from")
    expect failed_run("--from Hatch --to Stove") == (2, "no doorway is named Hatch")
    expect failed_run("--from 'Way in' --to Stove --to Loft")
      == (2, "no room or label is named Loft")
    expect failed_run("--from 'Way in' --to Stove", hut + "\ndoor 1 0 2 0 Way in")
      == (2, "more than one doorway is named Way in")
    expect failed_run("--from Gate --to Stove", hut + "\nwall 0 9 4 9\ndoor 1 9 2 9 Gate")
      == (1, "the doorway Gate has the same space on both sides")
    expect failed_run("--from 'Way in' --to Stove --to Shed", hut + "\nroom 8 0 9 1 Shed")
      == (1, "there's no route to Shed")
  })
}

test "a mistake in the plan is reported before a fault in a name" with scenarios {
  with_tool(() => {
    expect failed_run("--from Hatch --to Loft", hut + "\nlabel 0 0 Post")
      == (1, "line 7: the label Post is on a wall, so give it another place")
    expect failed_run("--from Hatch --to Loft --brf", hut + "\nlabel 1 1 門")
      == (1, "--brf has no braille for 門, so respell that name")
    expect failed_run("--brf --from Hatch --to Loft", "room 0 0 4 3 Straße")
      == (1, "--brf has no braille for ß, so respell that name")
  })
}

test "an accent matches whether it's one character or two" with scenarios {
  (written, asked) = (each("é", "e\u{301}"), each("é", "e\u{301}"))
  with_tool(() => {
    plan = "room 0 0 4 3 Caf{written}\ndoor 1 3 2 3 Entr{written}e"
    printed = run_command("--from 'Entr{asked}e' --to 'Caf{asked}'", input: plan).stdout
    expect printed.contains("\nRoute from Entrée to Café\n")
  })
}

test "a file may have a byte-order mark and CR LF, and its crack and its door are widened"
    with scenarios {
  plan = """
    title Lodge

    # An L of walls, with a crack at its inner corner
    wall 0 0 6 0 6 2.5 3 2.5 3 5 0 5 0 0
    wall 3 0 3 2.499
    label 1.5 2.5 Hall
    door 1 5 1.001 5 Way in
    """
  key = """
    Lodge
    1 map, 1 doorway. Not to scale.
    Raised lines are walls. Doorways are breaks in them.
    Count lines from the map's heading, which is line 1.

    Labels
    hl: Hall, line 7, cells 6 to 7.

    Doorways
    Way in: line 10, cells 3 to 6. Above: Hall. Below: outside.
    """
  map = """
    ⠍⠁⠏.⠼⠁.⠕⠋.⠼⠁

    ⠏⠉⠉⠉⠉⠉⠉⠉⠉⠹⠉⠉⠉⠉⠉⠉⠇
    ⠇........⠸......⠇
    ⠇........⠸......⠇
    ⠇........⠈......⠇
    ⠇....⠓⠇..⠰⠒⠒⠒⠒⠒⠒⠃
    ⠇........⠸.......
    ⠇........⠸.......
    ⠓⠒⠂..⠒⠒⠒⠒⠚.......
    """
  with_tool(() => {
    scenarios.write_file("lodge.plan", "\u{feff}{plan}\n".replace("\n", "\r\n"))
    expect run_command("lodge.plan --cells 20 --lines 10 --gap 3 --door 5")
      == running.printed(key, map)
  })
}

test "a page that's too small for a doorway is a wrong option" with scenarios {
  with_tool(() => {
    (exit_code, message) = failed_run("--lines 5 --door 6", "room 0 0 4 3 Hall")
    expect exit_code == 2 and message.contains("too small for one doorway")
  })
}
