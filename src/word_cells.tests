// Puts text that may have been lost in each column of a deck and of a sheet.
import ./decks
import ./fixtures { header, lost_characters, lost_hangul, lost_to_formula, sheet_header }
import ./join_sheets

fn deck_mistake(file: Str) -> Text? {
  _ = decks.parse(file) catch e { return e.message }
  none
}

fn sheet_mistake(file: Str) -> Text? {
  _ = join_sheets.parse(file) catch e { return e.message }
  none
}

// What may be added to a cell, with what a reader sees of it.
table Piece   | typed: Str       | seen: Str {
  space       | "\u{a0}\u{3164}" | " "
  invisible   | "\u{200b}"       | ""
  joiner      | "\u{200d}"       | ""
  selector    | "\u{fe0f}"       | ""
  syllable    | "말"             | "말"
  replacement | "\u{fffd}"       | "\u{fffd}"
}

table Stem   | text: Str {
  error      | "#NAME?"
  lower_case | "#name?"
  full_width | "＃NAME?"
  cut_short  | "#NAME"
  other      | "-하다"
}

type Additions = List<(u8, Piece)> where it.size <= 3

fn deck_refusal(column: Str, cell: Str) -> Text? {
  var cells = Map.of_pairs([("word", "a"), ("meaning", "뜻"), ("hint", ""), ("note", "")])
  cells[column] = cell
  file = "{cells.keys().join(",")},skill,interval_days,due\n{cells.values().join(",")},recall,0,"
  deck_mistake(file)
}

fn sheet_refusal(column: Str, cell: Str) -> Text? {
  var cells = Map.of_pairs([("word", "a"), ("meaning", "뜻"), ("to_word", ""), ("to_meaning", "")])
  cells[column] = cell
  sheet_mistake("{cells.keys().join(",")}\n{cells.values().join(",")}")
}

fn expect_refused_only_if_lost(stem: Stem, additions: [(u8, Piece)]) {
  var parts: List<(Text, Text)> = stem.text.char_list().map(c => ("{c}", "{c}"))
  for (at, piece) in additions {
    parts.insert(Int(at) % (parts.size + 1), (piece.typed, piece.seen))
  }

  cell = parts.map(part => part.0).join("")
  seen = parts.map(part => part.1).join("")
  problem: Text? = if seen.contains("\u{fffd}") {
    lost_characters
  } else if seen.trim() == "#NAME?" {
    lost_to_formula
  } else {
    none
  }

  for column in ["word", "meaning"] {
    expect deck_refusal(column, cell) == problem.map(text => "line 2: {column} {text}")
  }

  for column in ["word", "meaning", "to_word", "to_meaning"] {
    expect sheet_refusal(column, cell) == problem.map(text => "line 2: {column} {text}")
  }

  expect deck_refusal("hint", cell) is none and deck_refusal("note", cell) is none
  expect sheet_refusal("note", cell) is none
}

test "a spelling or meaning is refused exactly when its text was lost" (
  stem: Stem,
  additions: Additions,
) {
  expect_refused_only_if_lost(stem, additions)
}

test "nothing that can't be seen hides #NAME?, wherever it is" {
  expect_refused_only_if_lost(:error, [(u8(each(0..=6)), each(Piece.all))])
}

// What a meaning is made of, with what a reader sees of it.
table Part  | typed: Str       | seen: Str {
  syllable  | "박"             | "박"
  accented  | "é"              | "é"
  tilde     | "～"             | "~"
  label     | "v."             | "v."
  question  | "?"              | "?"
  space     | "\u{a0}\u{3000}" | " "
  invisible | "\u{200b}"       | ""
}

// An encoding that lacks a character saves a question mark in its place.
data SavedPart { part: Part, is_lost: Bool }

test "a meaning is refused exactly when ?? is all that shows of its Hangul" (
  parts: List<SavedPart>,
) {
  var meaning = "a", seen = "a"
  for saved in parts {
    part: Part = if saved.is_lost { :question } else { saved.part }
    meaning.add(part.typed)
    seen.add(part.seen)
  }

  expect deck_mistake(header + "what?,뭐,recall,0,,??\nwhat??,{meaning},recall,0,,")
    == if seen.is_ascii() and seen.contains("??") { "line 3: meaning {lost_hangul}" } else { none }
}

test "question marks are refused beside a label or spaces, but not alone or beside Hangul" {
  expect deck_mistake(
    header + "bat,{each("v. ???", "?\u{200e}?", "??\u{3000}?\u{feff}")},recall,0,,"
  ) == "line 2: meaning {lost_hangul}"
  expect deck_mistake(header + "what,{each("?", "? ?", "뭐라고??", "～을??")},recall,0,,??") is none
}

test "question marks are refused beside a tilde of any shape" {
  expect deck_mistake(header + "look at,{each("~", "～", "∼", "〜")}? ??,recall,0,,")
    == "line 2: meaning {lost_hangul}"
}

test "Hangul that was saved as question marks is refused in a sheet's meaning or to_meaning" {
  lost = each("??", "v. ???", "～??", "∼??", "〜??", "'1??")
  expect sheet_mistake(sheet_header + "a,{lost},,") == "line 2: meaning {lost_hangul}"
  expect sheet_mistake(sheet_header + "a,뜻,,{lost}") == "line 2: to_meaning {lost_hangul}"
  expect sheet_mistake(sheet_header + "what??,뭐라고??,why??,?") is none
}
