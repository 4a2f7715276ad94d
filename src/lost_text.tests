// Puts text that may have been lost in each column of a deck and of a sheet.
import ./decks
import ./fixtures { lost_characters, lost_to_formula }
import ./join_sheets

// What may be added to a cell, with what a reader sees of it.
table Piece   | typed: Str       | seen: Str {
  space       | "\u{a0}\u{3164}" | " "
  invisible   | "\u{200b}"       | ""
  joiner      | "\u{200d}"       | ""
  selector    | "\u{fe0f}"       | ""
  syllable    | "말"             | "말"
  replacement | "\u{fffd}"       | "\u{fffd}"
}

table Stem   | text: Str {
  error      | "#NAME?"
  lower_case | "#name?"
  full_width | "＃NAME?"
  cut_short  | "#NAME"
  other      | "-하다"
}

type Additions = List<(u8, Piece)> where it.size <= 3

fn deck_refusal(column: Str, cell: Str) -> Text? {
  var cells = Map.of_pairs([("word", "a"), ("meaning", "뜻"), ("hint", ""), ("note", "")])
  cells[column] = cell
  file = "{cells.keys().join(",")},skill,interval_days,due\n{cells.values().join(",")},recall,0,"
  _ = decks.parse(file) catch e { return e.message }
  none
}

fn sheet_refusal(column: Str, cell: Str) -> Text? {
  var cells = Map.of_pairs([("word", "a"), ("meaning", "뜻"), ("to_word", ""), ("to_meaning", "")])
  cells[column] = cell
  _ = join_sheets.parse("{cells.keys().join(",")}\n{cells.values().join(",")}") catch e {
    return e.message
  }

  none
}

fn expect_refused_only_if_lost(stem: Stem, additions: [(u8, Piece)]) {
  var parts: List<(Text, Text)> = stem.text.char_list().map(c => ("{c}", "{c}"))
  for (at, piece) in additions {
    parts.insert(Int(at) % (parts.size + 1), (piece.typed, piece.seen))
  }

  cell = parts.map(part => part.0).join("")
  seen = parts.map(part => part.1).join("")
  problem: Text? = if seen.contains("\u{fffd}") {
    lost_characters
  } else if seen.trim() == "#NAME?" {
    lost_to_formula
  } else {
    none
  }

  for column in ["word", "meaning"] {
    expect deck_refusal(column, cell) == problem.map(text => "line 2: {column} {text}")
  }

  for column in ["word", "meaning", "to_word", "to_meaning"] {
    expect sheet_refusal(column, cell) == problem.map(text => "line 2: {column} {text}")
  }

  expect deck_refusal("hint", cell) is none and deck_refusal("note", cell) is none
  expect sheet_refusal("note", cell) is none
}

test "a spelling or meaning is refused exactly when its text was lost" (
  stem: Stem,
  additions: Additions,
) {
  expect_refused_only_if_lost(stem, additions)
}

test "nothing that can't be seen hides #NAME?, wherever it is" {
  expect_refused_only_if_lost(:error, [(u8(each(0..=6)), each(Piece.all))])
}
