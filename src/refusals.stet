// The reasons for which a sheet is refused, and how each is put to the farmer.

pub type Refusal =
  | not_utf8
  | not_csv(Text)  // This holds the CSV library's own message.
  | bad_line(line: Int, mistake: Mistake)
  | two_ponds(line: Int, first: Text, second: Text)  // The second name first appears on `line`.
  | no_pond(wanted: Text, named: List<Text>)  // Each pond is named once, as it's first spelled.
  | no_fish

pub table Mistake | message: Str {
  no_columns      | "the first line has to name the columns date and length"
  bad_date        | "expected a date such as 2026-04-15"
  bad_length      | "expected a length from 0.01 to 100000"
  bad_count       | "expected a count from 0 to 1000000000"
  too_many_fish   | "one sample has more than a billion fish"
  swallowed_row   | "a quote here swallows the rows below. Was a \" meant as a ditto mark?"
  no_pond_name    | "no pond name. Name the pond in every row"
}

pub fn Refusal.message(self) -> Text {
  match self {
    :not_utf8 => "the input isn't UTF-8 text"
    :not_csv(reason) => reason
    :bad_line(line, mistake) => "line {line}: {mistake.message}"
    :two_ponds(line, first, second) =>
      "line {line}: pond \"{second}\" follows pond \"{first}\". Choose one with --pond"
    :no_pond(wanted, named) if named.is_empty() => "no pond \"{wanted}\". The input names no ponds"
    :no_pond(wanted, named) => "no pond \"{wanted}\". The input has {quoted_list(named)}"
    :no_fish => "the input has no fish"
  }
}

fn quoted_list(names: [Text]) -> Text { names.map(name => "\"{name}\"").join(", ") }
