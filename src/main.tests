// These tests run the real main on a simulated machine.
import tasks
import server/scenarios { CommandResult, run_command, start_command }
import ./braille

const hut = """
  title Hut
  room 0 0 4 3 Bunk room
  wall 4 0 6 0 6 3 4 3
  door 4 1 4 2
  door 1 3 2 3 Way in
  label 5 1 Stove
  """

fn with_tool(scene: fn()) {
  scenarios.run(main, autostart: false, files: [("hut", hut)], scene)
}

test "reads a file, or standard input" with scenarios {
  with_tool(() => {
    from_file = run_command("hut")
    expect from_file.exit_code == 0 and from_file.stdout.contains("br: Bunk room, ")
    expect from_file.stdout.contains("⠃⠗")
    expect run_command(each("", "-"), input: hut) == from_file
  })
}

test "--brf has the same maps, after a key in braille, and keeps to the page" with scenarios {
  with_tool(() => {
    brf = run_command("hut --brf --cells 12 --lines 6").stdout
    expect brf.starts_with(",HUT\r\n") and brf.ends_with("\r\n\u{c}")
    pages = brf.trim_suffix("\u{c}").split('\u{c}').map(page => page.lines())
    expect pages.all(page => page.size <= 6 and page.all(line => line.size <= 12))

    text = run_command("hut --cells 12 --lines 6").stdout
    maps = text.split('\u{c}').map(page => page.lines().join("\n"))[1..]
    expect maps == pages.last_items(maps.size).map(page => {
      page.map(line => braille.to_unicode(braille.from_ascii(line))).join("\n")
    })
  })
}

test "a name in another script is fine as text, and is refused by --brf" with scenarios {
  with_tool(() => {
    expect run_command("", input: "room 0 0 1 1 門").stdout.contains("ak: 門")
    expect run_command("--brf", input: "room 0 0 1 1 門") == CommandResult {
      exit_code: 1,
      stderr: "touchplan: --brf has no braille for 門, so respell that name\n",
    }
  })
}

test "a plan with a mistake exits with 1, and prints no pages" with scenarios {
  with_tool(() => {
    expect run_command("", input: "")
      == CommandResult { exit_code: 1, stderr: "touchplan: the plan has no walls\n" }
    expect run_command("", input: "\nwall 0 0 0 0")
      == CommandResult { exit_code: 1, stderr: "touchplan: line 2: both ends are the same point\n" }

    scenarios.write_file("binary", [u8(0xff)])
    expect run_command("binary")
      == CommandResult { exit_code: 1, stderr: "touchplan: the plan isn't UTF-8 text\n" }
  })
}

test "a wrong option or a missing file exits with 2" with scenarios {
  with_tool(() => {
    expect run_command("x")
      == CommandResult { exit_code: 2, stderr: "touchplan: \"x\": no such file or folder\n" }
    expect run_command("hut --gap 0").exit_code == 2
    expect run_command("hut --lines 5 --door 5").exit_code == 0
    expect run_command("hut --lines 5 --door 6").stderr.contains("too small for one doorway")
  })
}

// Changes one byte of a valid input, or truncates the input there.
test "damaged input doesn't hang or crash the program" (position: u16, new_byte: u8?) {
  var input = copy hut.bytes
  index = Int(position) % input.size
  if new_byte is some(byte) { input[index] = byte } else { input.truncate(index) }
  _ = tasks.isolated(limits: tasks.Limits { cpu: :total(1s), memory: 1 << 28 }, () => {
    convert(input, Options { file: none, brf: true }).size catch _ { 0 }
  })
}

test "a reader that goes away ends the tool with 141" with scenarios {
  with_tool(() => {
    process = start_command("hut")
    process.close_output()
    expect process.wait_for_exit(1m) == 141
  })
}
