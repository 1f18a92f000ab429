// Decides which files `--svg` may replace, so that a slip on the command line can't lose a yard or
// anything else. The tests are in main.tests, since they run the whole command.
import cli
import io
import ./encoding { byte_order_mark }

pub data Refusal { message: Text }

// Fails unless a drawing may be saved here.
pub fn ensure_allowed(output: cli.File) {
  claim if succeeds { may_overwrite(output) returned true }

  is_allowed = may_overwrite(output) catch e {
    fail Refusal { message: "--svg won't overwrite a file that it can't read: {e}" }
  }

  if not is_allowed {
    fail Refusal {
      message: "--svg won't overwrite {output.text()}, which is neither empty nor a drawing",
    }
  }
}

// Returns true if saving a drawing here would lose nothing, unless it's another drawing.
fn may_overwrite(output: cli.File) -> Bool {
  // These are only added to, even when they lead to a file.
  if output.text() is "/dev/stdout" | "/dev/fd/1" | "/dev/stderr" { return true }
  if io.stat(output.path())?.kind != :file { return true }

  var reader = io.reader(output.path())
  if reader.fill(byte_order_mark.size) == 0 { return true }
  if reader.buffered().starts_with(byte_order_mark) { reader.skip(byte_order_mark.size) }
  while reader.fill(1) > 0 and reader.buffered()[0].is_space() { reader.skip(1) }
  _ = reader.fill("<?xml".size)
  reader.buffered().starts_with("<svg") or reader.buffered().starts_with("<?xml")
}
