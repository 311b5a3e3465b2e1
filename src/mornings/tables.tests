// How tests read the tables of a printed report.

fn lines_under(title: Str, output: Str) -> List<Str> {
  found = output.split_text("\n\n").first_where(text => text.starts_with(title)) else return []
  found.lines()
}

// The rows of the table under this title, as words.
pub fn rows_under(title: Str, output: Str) -> List<List<Text>> {
  lines = lines_under(title, output)
  if lines.is_empty() { return [] }
  lines[2..].map(row => row.words().map(word => "{word}"))
}
