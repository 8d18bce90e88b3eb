// Reads the small CSV tables that describe a survey.
import csv

// A mistake in an input file. The caller knows which file.
pub data BadInput { message: Text }

pub fn bad_line(line: Int, message: Str) -> BadInput {
  BadInput { message: "{message}, on line {line}" }
}

// Returns each row with the number of its line. Columns are found by name, and others are ignored.
pub fn rows<T: csv.Csv + Owned>(text: Str) -> List<(Int, T)> {
  decode<T>(text) catch e { fail BadInput { message: "{e}" } }
}

fn decode<T: csv.Csv + Owned>(text: Str) -> List<(Int, T)> {
  var reader = csv.named_reader(text, ','), found = List<(Int, T)>()
  reader.rename_columns(name => name.trim())
  while reader.next() {
    found.push((reader.line, reader.decode<T>(csv.RecordOptions { trim_cells: true })))
  }

  found
}
