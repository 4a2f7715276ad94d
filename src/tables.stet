// Reads a CSV file that a person keeps, whose first row names its columns.
import csv
import unicode

// Why a file was refused, in words for the person who has to mend it.
pub data InvalidTable { message: Text }

pub type Row { pub readonly line: Int, headings: [Text], cells: [Text] }
  where cells.size == headings.size

// Passes on each row that isn't blank, and returns the names of the other columns that hold
// something. `cell_problem` sees every cell, even a heading, and may give a reason to refuse it.
pub fn for_each_row(
  bytes: [u8],
  columns: [Text],
  cell_problem: fn(Str) -> Text?,
  handle: fn(Row) fails InvalidTable,
) -> List<Text> {
  text = bytes.utf8()
    else fail InvalidTable { message: "it isn't UTF-8; in Excel, save it as \"CSV UTF-8\"" }

  // csv.named_reader would refuse a short blank row, and a repeated heading that isn't needed.
  var reader = csv.reader(text, ','), ignored_columns = Set<Text>()
  headings = read_headings(edit reader, columns, cell_problem)
  while next_filled_row(edit reader, cell_problem) {
    if reader.row.size != headings.size { fail invalid_csv(reader.line, :wrong_cell_count) }

    handle(Row { line: reader.line, headings, cells: reader.row })
    for at, name in headings {
      if columns.has(name) or reader.row[at].is_blank() { continue }
      ignored_columns.add(if name.is_empty() { "unnamed" } else { name })
    }
  }

  ignored_columns.keys()
}

fn read_headings(
  edit reader: csv.Reader,
  columns: [Text],
  cell_problem: fn(Str) -> Text?,
) -> List<Text> {
  headings: List<Text> = if next_filled_row(edit reader, cell_problem) {
    reader.row.map(name => name.trim().lower_ascii())
  } else {
    []
  }

  missing = columns.filter(name => not headings.has(name))
  if not missing.is_empty() {
    fail InvalidTable { message: "the first row lacks these columns: {missing.join(", ")}" }
  }

  if columns.any(name => headings.count(heading => heading == name) > 1) {
    fail invalid_csv(reader.line, :duplicate_column)
  }

  headings
}

// A spreadsheet saves a row that was cleared as a line of commas.
fn next_filled_row(edit reader: csv.Reader, cell_problem: fn(Str) -> Text?) -> Bool {
  while (reader.next() catch e { fail invalid_csv(e.line, e.kind) }) {
    for cell in reader.row {
      if cell_problem(cell) is some(problem) { fail invalid_line(reader.line, problem) }
    }

    if not reader.row.all(cell => cell.is_blank()) { return true }
  }

  false
}

pub fn Row.cell(self, column: Str) -> Text {
  at = @headings.find(column) else panic("the table's columns have been checked")
  unicode.trim(@cells[at])
}

pub fn Row.invalid(self, problem: Str) -> InvalidTable { invalid_line(@line, problem) }

pub fn invalid_line(line: Int, problem: Str) -> InvalidTable {
  InvalidTable { message: "line {line}: {problem}" }
}

fn invalid_csv(line: Int, kind: csv.ErrorKind) -> InvalidTable {
  invalid_line(line, "{kind.message()}")
}
