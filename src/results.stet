// Knows this program's reports and pictures by how they begin. A title alone isn't enough, since a
// sheet of measurements may have the same one.

// A result's lines differ from these only in their numbers.
const sample_lines = ["  2026-06-01: 9 fish in 1 group", "  2026-06-01: 9 fish in 2 groups"]
const svg_line = `<svg xmlns="http://www.w3.org/2000/svg" width="9" height="9" viewBox="0 0 9 9">`

pub fn is_result(contents: [u8]) -> Bool { is_report(contents) or is_picture(contents) }

fn is_report(contents: [u8]) -> Bool {
  body = after_pond_heading(contents) else contents
  listed = body.strip_prefix("Samples\n") else return false
  sample_lines.any(example => is_like(listed.cut('\n').0, example))
}

fn after_pond_heading(contents: [u8]) -> [u8]? {
  rest = try (try contents.strip_prefix("Pond: ")).cut('\n').1
  rest.strip_prefix("\n")
}

fn is_picture(contents: [u8]) -> Bool {
  (first_line, some(rest)) = contents.cut('\n') else return false
  rest.starts_with("<title>Fish size groups over time") and is_like(first_line, svg_line)
}

fn is_like(line: [u8], example: Str) -> Bool {
  with_numbers_zeroed(line) == with_numbers_zeroed(example)
}

fn with_numbers_zeroed(line: [u8]) -> List<u8> {
  var zeroed = List<u8>()
  for byte in line {
    if not byte.is_digit() { zeroed.push(byte) } else if zeroed.last() != '0' { zeroed.push('0') }
  }

  zeroed
}
