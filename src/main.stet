// yard [FILE] [--svg FILE] [--memory SIZE] [--check]
//
// Reads a yard, parks the rig in it, and reports how that went.
import cli
import io
import settings { SizeBase }
import system
import ./overwrite
import ./parking { Result }
import ./report
import ./sketch
import ./svg
import ./trial { Run }
import ./yard { Yard }
import ./yard_file

// Backs a model truck and its trailers into a loading bay.
data Options {
  file: cli.File?,       // the yard, which is otherwise read from standard input
  svg: cli.File?,        // where to save a drawing of every wheel's track
  memory: Text = "64M",  // the search's budget, such as 500K or 1G
  check: Bool,           // print the rig's length, its tail and whether it fits, and don't search
}

Options is cli.Cli {
  file as "FILE", svg as "--svg FILE", memory as "-m --memory SIZE"
}

type Failure = bad_input(Text) | write_failed(Text)

fn read_yard(file: cli.File?) -> Yard {
  bytes = io.reader_or_stdin(file?.path()).read_all() catch e { fail Failure.bad_input("{e}") }
  text = bytes.utf8() else fail Failure.bad_input("the yard isn't UTF-8 text")
  yard_file.parse(text) catch mistake {
    place = if mistake.line_number is some(number) { "line {number}: " } else { "" }
    fail Failure.bad_input("{place}{mistake.message}")
  }
}

fn read_budget(text: Str) -> Size {
  if SizeBase.binary.parse_size(text) is some(bytes) and Size.of(bytes) is some(budget) {
    return budget
  }

  fail Failure.bad_input("--memory needs a size, such as 64M")
}

// Both modes begin with this, so `--check` refuses whatever a normal run would.
fn read_inputs(options: Options) -> (Yard, Size) {
  budget = read_budget(options.memory)

  // This is early so that nobody types a yard, or waits for a search, only to be refused.
  if options.svg is some(output) { overwrite.ensure_allowed(output) }
  (read_yard(options.file), budget)
}

fn run(options: Options) -> u8 {
  claim if succeeds {
    (result == 0) == parking.park returned Result { verdict: :parked(_), .. }
  }

  claim if succeeds {
    (result == 4) == parking.park returned Result { verdict: :out_of_memory, .. }
  }

  // It parks in the yard that it read, within the budget that it was given.
  claim before parking.park(given_yard, given_budget) {
    last read_yard returned found
      and identical(found, given_yard)
      and last read_budget returned size
      and size == given_budget
  }

  (yard, budget) = read_inputs(options)
  result = parking.park(yard, budget)
  has_color = Terminal.is_terminal(:output) and Env.get("NO_COLOR") is none
  tracks = sketch.draw(yard, result.verdict.run(), has_color)
  write_out(tracks + report.describe(yard, result, budget), options.svg, yard, result.verdict.run())
  report.status_of(result.verdict).exit_code
}

fn check(options: Options) -> u8 {
  claim if succeeds { result == 0 }
  claim parking.park never called

  (yard, _) = read_inputs(options)
  write_out(report.measurements(yard), options.svg, yard, none)
  0
}

// The drawing's file is looked at again, since it may have been saved while we read or searched.
fn write_out(text: Str, drawing: cli.File?, yard: Yard, driven: Run?) {
  claim before save_drawing(output, _) { overwrite.ensure_allowed(output) returned _ }
  claim never uses files except [files.read, save_drawing]

  output = drawing else return print(text)
  overwrite.ensure_allowed(output)
  print(text)
  save_drawing(output, svg.draw(yard, driven))
}

fn print(text: Str) {
  io.write_stdout(text) catch e { fail Failure.write_failed("the output is incomplete: {e}") }
}

fn save_drawing(output: cli.File, picture: Str) {
  io.save_or_print(output.path(), add => add(picture)) catch e { fail Failure.write_failed("{e}") }
}

fn complain(exit_code: u8, message: Str) -> u8 {
  io.report(exit_code, "yard: {system.unquoted_line(message)}")
}

fn main() -> u8 {
  // So the drawing is all that's ever saved, and never without a look at what it replaces.
  claim never uses files except [files.read, write_out]

  options = cli.read<Options>("yard") catch e { return cli.report(e) }
  (if options.check { check(options) } else { run(options) }) catch failure {
    match failure {
      Failure(:bad_input(message)) => complain(2, message)
      overwrite.Refusal(refusal) => complain(2, refusal.message)
      Failure(:write_failed(message)) => complain(3, message)
    }
  }
}
