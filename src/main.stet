// yard [FILE] [--svg FILE] [--memory SIZE] [--check]
//
// Reads a yard, parks the rig in it, and reports how that went.
import cli
import io
import settings { SizeBase }
import system
import ./parking { Result }
import ./report
import ./sketch
import ./svg
import ./yard { Yard }
import ./yard_file

// Backs a model truck and its trailers into a loading bay.
data Options {
  file: cli.File?,       // the yard, which is otherwise read from standard input
  svg: cli.File?,        // where to save a drawing of every wheel's track
  memory: Text = "64M",  // the search's budget, such as 500K or 1G
  check: Bool,           // print the rig's length, its tail and whether it fits, and don't search
}

Options is cli.Cli {
  file as "FILE", svg as "--svg FILE", memory as "-m --memory SIZE"
}

type Failure = bad_input(Text) | write_failed(Text)

fn read_yard(file: cli.File?) -> Yard {
  bytes = io.reader_or_stdin(file?.path()).read_all() catch e { fail Failure.bad_input("{e}") }
  text = bytes.utf8() else fail Failure.bad_input("the yard isn't UTF-8 text")
  yard_file.parse(text) catch mistake {
    place = if mistake.line_number is some(number) { "line {number}: " } else { "" }
    fail Failure.bad_input("{place}{mistake.message}")
  }
}

fn read_budget(text: Str) -> Size {
  if SizeBase.binary.parse_size(text) is some(bytes) and Size.of(bytes) is some(budget) {
    return budget
  }

  fail Failure.bad_input("--memory needs a size, such as 64M")
}

// This goes by what's in the file, since the yard may have reached us through a pipe.
fn holds_a_yard(path: Path) -> Bool {
  if io.stat(path)?.kind != :file { return false }
  var reader = io.reader(path)
  while reader.read_line() is some(line) {
    if yard_file.has_keyword(line.utf8_lossy()) is some(answer) { return answer }
  }

  false
}

fn refuse_overwrite(output: cli.File) {
  is_yard = holds_a_yard(output.path()) catch e { fail Failure.bad_input("{e}") }
  if is_yard { fail Failure.bad_input("--svg would overwrite a yard") }
}

fn run(options: Options) -> u8 {
  claim if succeeds {
    (result == 0) == parking.park returned Result { verdict: :parked(_), .. }
  }

  claim if succeeds {
    (result == 4) == parking.park returned Result { verdict: :out_of_memory, .. }
  }

  // It parks in the yard that it read, within the budget that it was given.
  claim before parking.park(given_yard, given_budget) {
    last read_yard returned found
      and identical(found, given_yard)
      and last read_budget returned size
      and size == given_budget
  }

  budget = read_budget(options.memory)
  if options.svg is some(output) { refuse_overwrite(output) }
  yard = read_yard(options.file)

  result = parking.park(yard, budget)
  has_color = Terminal.is_terminal(:output) and Env.get("NO_COLOR") is none
  tracks = sketch.draw(yard, result.verdict.run(), has_color)
  print(tracks + report.describe(yard, result, budget))
  if options.svg is some(output) { save_drawing(output, svg.draw(yard, result.verdict.run())) }
  report.status_of(result.verdict).exit_code
}

fn check(options: Options) -> u8 {
  claim if succeeds { result == 0 }
  claim parking.park never called

  _ = read_budget(options.memory)  // It isn't needed, but a wrong one is refused as usual.
  if options.svg is some(output) { refuse_overwrite(output) }
  yard = read_yard(options.file)

  print(report.measurements(yard))
  if options.svg is some(output) { save_drawing(output, svg.draw(yard, none)) }
  0
}

fn print(text: Str) {
  io.write_stdout(text) catch e { fail Failure.write_failed("the output is incomplete: {e}") }
}

fn save_drawing(output: cli.File, picture: Str) {
  io.save_or_print(output.path(), add => add(picture)) catch e { fail Failure.write_failed("{e}") }
}

fn main() -> u8 {
  options = cli.read<Options>("yard") catch e { return cli.report(e) }
  (if options.check { check(options) } else { run(options) }) catch failure {
    match failure {
      :bad_input(message) => io.report(2, "yard: {system.unquoted_line(message)}")
      :write_failed(message) => io.report(3, "yard: {system.unquoted_line(message)}")
    }
  }
}
