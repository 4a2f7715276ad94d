// Reads the sheet of joins that a teacher gives back.
import csv
import ./joins { Join, Joins }
import ./tables { Row }
import ./tidying { tidy }
import ./word_cells

const columns: List<Text> = ["word", "meaning", "to_word", "to_meaning"]

pub fn parse(bytes: [u8]) -> Joins {
  var rows = List<Join>()
  _ = tables.for_each_row(bytes, columns, cell_problem, row => rows.push(parse_join(row)))
  Joins(rows) catch mistake {
    fail match mistake {
      :two_targets(line, earlier_line) =>
        tables.invalid_line(line, "line {earlier_line} sends the same word to a different target")
      :in_loop(line) => tables.invalid_line(line, "this join is part of a loop")
    }
  }
}

// Two stray quotes would otherwise swallow the joins between them.
fn cell_problem(cell: Str) -> Text? {
  if not cell.has('\n') and not cell.has('\r') { return none }
  "a cell has several lines; remove the line break, or look for a stray \""
}

fn parse_join(row: Row) -> Join {
  own_spelling = text_in(row, "word") else ""
  own_meaning = text_in(row, "meaning") else ""
  to_spelling = text_in(row, "to_word") else own_spelling
  to_meaning = text_in(row, "to_meaning") else own_meaning
  (word, spelling) = word_cells.parse(row, :own, own_spelling, own_meaning)
  (target, target_spelling) = word_cells.parse(row, :target, to_spelling, to_meaning)
  Join { line: row.line, word, spelling, target, target_spelling }
}

// Returns the cell without the marks that keep a spreadsheet from changing it, or none if it's
// blank. It's tidied first, since an invisible character could hide a mark.
fn text_in(row: Row, column: Str) -> Text? {
  text = csv.unescape_formula(tidy(row.cell(column)))
  if text.is_empty() { none } else { text }
}
