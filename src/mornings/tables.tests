// How tests read the tables of a printed report.

fn lines_under(title: Str, output: Str) -> List<Str> {
  found = output.split_text("\n\n").first_where(text => text.starts_with(title)) else return []
  found.lines()
}

// The rows of the table under this title, as words.
pub fn rows_under(title: Str, output: Str) -> List<List<Text>> {
  lines = lines_under(title, output)
  if lines.is_empty() { return [] }
  lines[2..].map(row => row.words().map(word => "{word}"))
}

// One column of that table, from top to bottom, with spaces between the cells. It can't be `notes`,
// whose cells have spaces of their own.
pub fn column(title: Str, heading: Str, output: Str) -> Text {
  headings = lines_under(title, output)[1].split_text("  ").filter(text => not text.is_blank())
  at = headings.find_where(text => text.trim() == heading) else panic("there's no such column")
  rows_under(title, output).map(row => row[at]).join(" ")
}
