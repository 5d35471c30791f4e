// The command line. This is the only module that reads or writes anything.
import cli
import io
import system
import unicode
import ./atlas { Atlas }
import ./building { NoWalls }
import ./fitting { Cells, Lines, Settings }
import ./layout { Dots }
import ./output
import ./plan_file { Mistake }
import ./routes { Refusal, Route }
import ./spelling { NoSign }

// Draws a right-angled floor plan in braille dots, with a key. Reads standard input if there's no
// FILE. Each line of the plan is one of these, where X grows to the right and Y downward:
//   title NAME
//   wall X Y X Y [X Y]...
//   room X Y X Y [NAME]
//   door X Y X Y [NAME]
//   label X Y NAME
data Options {
  file: cli.FileOrDash?,
  cells: Cells = 40,  // cells on a line of the page
  lines: Lines = 25,  // lines on the page
  gap: Dots = 2,      // fewest blank dots between separate walls, and around a label
  door: Dots = 3,     // fewest blank dots in a doorway, which is never narrower than a gap
  numbers: Bool,      // label a room by the number that ends its name, in place of letters
  brf: Bool,          // write a Braille Ready File for an embosser, with the key in braille too
  from: Text?,        // the doorway that routes start at
  to: List<Text>,     // a room or a label to give a route to
} where fitting.holds_doorway(cells, lines, max(door, gap)), "the page is too small for one doorway"

Options is cli.Cli { file as "FILE", from as "--from NAME", to as "--to NAME" }

fn Options.settings(self) -> Settings {
  claim result.cells == @cells and result.lines == @lines and result.gap == @gap
  claim result.door >= @door and result.door >= @gap
  claim result.numbers == @numbers

  Settings { cells: @cells, lines: @lines, gap: @gap, door: max(@door, @gap), numbers: @numbers }
}

fn Options.missing_option(self) -> Text? {
  match (@from, @to.first()) {
    (some(name), none) => "--from {name} needs a --to"
    (none, some(name)) => "--to {name} needs a --from"
    else => none
  }
}

data NotText {}

fn convert(input: [u8], options: Options) -> Text {
  text = input.utf8() else fail NotText {}
  maps = atlas.make(plan_file.parse(text), options.settings())
  from = options.from else return write(maps, [], options)

  // The plan's names were normalized as they were read.
  found = routes.find(
    maps.floor,
    unicode.nfc(from),
    options.to.map(name => unicode.nfc(name)),
  ) catch refusal {
    // A name that can't be spelled is a mistake in the plan, which is reported first.
    _ = write(maps, [], options)
    fail refusal
  }

  write(maps, found, options)
}

fn write(maps: Atlas, found: [Route], options: Options) -> Text {
  if options.brf { output.as_brf(maps, found) } else { output.as_text(maps, found) }
}

fn report_refusal(refusal: Refusal) -> u8 {
  name = refusal.name
  match refusal.problem {
    :no_doorway => report(2, "no doorway is named {name}")
    :several_doorways => report(2, "more than one doorway is named {name}")
    :no_label => report(2, "no room or label is named {name}")
    :leads_nowhere => report(1, "the doorway {name} has the same space on both sides")
    :no_route => report(1, "there's no route to {name}")
  }
}

fn report(exit_code: u8, message: Str) -> u8 {
  io.report(exit_code, "touchplan: {system.unquoted_line(message)}")
}

fn main() -> u8 {
  options = cli.read<Options>("touchplan") catch e { return cli.report(e) }
  if options.missing_option() is some(message) { return report(2, message) }

  input = io.reader_or_stdin(options.file?.path()).read_all() catch e { return report(2, "{e}") }
  pages = convert(input, options) catch e {
    return match e {
      NotText(_) => report(1, "the plan isn't UTF-8 text")
      NoWalls(_) => report(1, "the plan has no walls")
      NoSign(sign) => report(1, "--brf has no braille for {sign.character}, so respell that name")
      Mistake(mistake) => report(1, "line {mistake.line}: {mistake.message}")
      Refusal(refusal) => report_refusal(refusal)
    }
  }

  io.with_stdout(add => add(pages)) catch e { return report(3, "the output is incomplete: {e}") }

  0
}
