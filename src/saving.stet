// Prints or saves what a run has made, and sees that -o never overwrites measurements.
import csv
import io
import ./columns

// A Text is the message for the user.
pub type Failure = may_hold_measurements | write_failed(Text)

// Refuses a file that mustn't be written over. Call it first, to say so before any work is done.
pub fn check(out: Path?) {
  path = out else return
  is_free = may_save_to(path) catch e { fail Failure.write_failed("{e}") }
  if not is_free { fail Failure.may_hold_measurements }
}

pub fn save_or_print(out: Path?, output: Str) {
  check(out)  // Whatever sent the input may have saved it there since the first check.
  io.save_or_print(out, add => add(output)) catch e { fail Failure.write_failed("{e}") }
}

// The shell may have sent one of these to a file, which is then added to and not replaced.
const streams: List<Text> = ["/dev/stdout", "/dev/stderr", "/dev/fd/1", "/dev/fd/2"]

// This goes by what the file holds, since a pipe doesn't say which file its input came from.
fn may_save_to(path: Path) -> Bool {
  if io.stat(path)?.kind != :file { return true }  // Reading a pipe or a terminal would wait.
  contents = io.read(path) catch _ { return false }
  if streams.has(path.display()) { return not begins_as_sheet(contents.utf8_lossy()) }
  contents.is_empty() or begins_as_report(contents) or begins_as_picture(contents)
}

fn begins_as_sheet(text: Str) -> Bool {
  reader = csv.named_reader(text, ',') catch _ { return false }
  columns.has_required(reader.names.map(heading => columns.name_of(heading)))
}

// These are lines from the start of `report.text` and `chart.draw`, but for their numbers. A title
// alone isn't enough, since a sheet may have the same one. If either beginning ever changes, add
// the new one here, and keep the old one for the files that are already saved.
const sample_lines = ["  2026-06-01: 9 fish in 1 group", "  2026-06-01: 9 fish in 2 groups"]
const svg_line = `<svg xmlns="http://www.w3.org/2000/svg" width="9" height="9" viewBox="0 0 9 9">`

fn begins_as_report(contents: [u8]) -> Bool {
  body = after_pond_heading(contents) else contents
  listed = body.strip_prefix("Samples\n") else return false
  sample_lines.any(example => is_like(listed.cut('\n').0, example))
}

fn after_pond_heading(contents: [u8]) -> [u8]? {
  rest = try (try contents.strip_prefix("Pond: ")).cut('\n').1
  rest.strip_prefix("\n")
}

fn begins_as_picture(contents: [u8]) -> Bool {
  (first_line, some(rest)) = contents.cut('\n') else return false
  rest.starts_with("<title>Fish size groups over time") and is_like(first_line, svg_line)
}

fn is_like(line: [u8], example: Str) -> Bool {
  with_numbers_zeroed(line) == with_numbers_zeroed(example)
}

fn with_numbers_zeroed(line: [u8]) -> List<u8> {
  var zeroed = List<u8>()
  for byte in line {
    if not byte.is_digit() { zeroed.push(byte) } else if zeroed.last() != '0' { zeroed.push('0') }
  }

  zeroed
}
