// Follows what a student typed through the whole command. The claims start from cards and end at
// lists, so only tests notice a cell that's changed as it's read or written.
import csv
import unicode
import server/scenarios { read_file, write_file }
import ../tidying { tidy }
import ./harness { File, cells_of, deck, expect_same_files, run_import, with_files }

data Cells { spelling: Text, meaning: Text, hint: Text }

fn quoted(cell: Str) -> Text { "\"" + cell.replace("\"", "\"\"") + "\"" }

// The card is overdue, so that each file has a row about it.
fn deck_with(typed: Cells) -> File {
  subject = "{quoted(typed.spelling)},{quoted(typed.meaning)}"
  deck("amy", "{subject},recall,1,2027-03-01,{quoted(typed.hint)}")
}

fn unmarked_cells_of(name: Str) -> List<List<Text>> {
  cells_of(name).map(row => row.map(cell => csv.unescape_formula(cell)))
}

fn expect_in_every_file(written: Cells) {
  subject: List<Text> = ["amy", "1", written.spelling, written.meaning]
  expect cells_of("deck") == [["1", written.spelling, written.meaning, "1"]]
  expect cells_of("progress") == [subject + ["1", "1", "2027-03-02", "listening reading"]]
  expect unmarked_cells_of("postponements")
    == [subject + ["1", "2027-03-01", "2027-03-01", "2027-03-02", "1", "overdue"]]
  expect unmarked_cells_of("lost_hints")
    == if written.hint.is_empty() { [] } else { [subject + ["recall", written.hint]] }
  expect unmarked_cells_of("joins") == [[written.spelling, written.meaning, "1", "1", "", ""]]
}

test "awkward text arrives exactly as it was typed" with scenarios {
  text = each(
    "Turkey (나라), not turkey; 칠면조/터키!",
    "\"it’s\" 'quoted' \\ 👨\u{200d}🍳",
    "=1+1",
    "'=1+1",
    "007",
    "'#NAME?",
    "길다".repeat(5000),
  )

  typed = Cells { spelling: text, meaning: text, hint: "{text}\r\n\n\t second  line\u{200b}" }
  with_files([deck_with(typed)], () => {
    expect run_import(limit: 1).exit_code == 0
    expect_in_every_file(typed)
  })
}

test "every file writes a meaning with ~, but a spelling and a hint keep their tildes"
    with scenarios {
  text = "{each("～", "∼", "〜")}을 보다"
  with_files([deck_with(Cells { spelling: text, meaning: text, hint: text })], () => {
    expect run_import(limit: 1).exit_code == 0
    expect_in_every_file(Cells { spelling: text, meaning: "~을 보다", hint: text })
  })
}

fn looks_like_rows(cell: Str) -> Bool {
  lines = cell.lower_ascii().split('\n').map(line => copy line)
  lines.size > 1 and lines.any(line => {
    pieces = line.split(',').map(piece => unicode.trim(piece))
    pieces.any(piece => piece is "listening" | "reading" | "recall") and pieces.any(piece => {
      sign = piece.bytes.filter(byte => not byte.is_digit())
      piece.size > sign.size and piece.starts_with(sign) and sign is [] | ['+'] | ['-']
    })
  })
}

fn is_lost(text: Str) -> Bool {
  text.contains("\u{fffd}") or text.replace("\u{fe0f}", "") == "#NAME?"
}

test "any text arrives tidied, unless it's blank or damaged" (typed: Cells) with scenarios {
  written = Cells {
    spelling: tidy(typed.spelling),
    meaning: tidy(typed.meaning).replace("～", "~").replace("∼", "~").replace("〜", "~"),
    hint: if tidy(typed.hint).is_empty() { "" } else { unicode.trim(typed.hint) },
  }

  is_damaged = written.meaning.is_ascii() and written.meaning.contains("??")
    or is_lost(written.spelling)
    or is_lost(written.meaning)
    or looks_like_rows(typed.spelling)
    or looks_like_rows(typed.meaning)
    or looks_like_rows(typed.hint)
  with_files([deck_with(typed)], () => {
    if written.spelling.is_empty() or written.meaning.is_empty() or is_damaged {
      expect run_import(limit: 1).exit_code == 1
    } else {
      expect run_import(limit: 1).exit_code == 0
      expect_in_every_file(written)
    }
  })
}

// Gives back the card's own sheet, then joins the card through that sheet to a plain word, and then
// joins a plain word to the card's text. Each import's sheet has to give the same files again.
fn expect_sheets_round_trip() {
  if run_import(limit: 1).exit_code != 0 { return }
  expect_round_trip("results")

  shown = cells_of("joins")[0][..2].map(cell => quoted(cell)).join(",")
  ben = deck("ben", "plain,보통 낱말,recall,0,,")
  write_file(ben.path, ben.contents)
  for out, row in Map.of_pairs([
    ("from", "{shown},plain,보통 낱말"),
    ("to", "plain,보통 낱말,{shown}"),
  ]) {
    write_file("sheet.csv", "word,meaning,to_word,to_meaning\n{row}")
    expect run_import("--joins sheet.csv", out: out, limit: 1).exit_code == 0
    expect read_file("{out}/deck.csv")?.lines().size == 2
    expect_round_trip(out)
  }
}

fn expect_round_trip(out: Str) {
  expect run_import("--joins {out}/joins.csv", out: "{out}-again", limit: 1).exit_code == 0
  expect_same_files(out, "{out}-again")
}

test "a word can be joined even if its joiners follow a letter that's stored another way"
    with scenarios {
  text = each("\u{212a}\u{200d}", "x\u{301}" + "\u{1dca}\u{200d}".repeat(5))
  with_files([deck_with(Cells { spelling: text, meaning: text, hint: "" })], () => {
    expect_sheets_round_trip()
    expect read_file("results/deck.csv")?.contains("\u{200d}") == false
  })
}

// What a spreadsheet's marks, the quoting or the matching of words might trip over.
const awkward: List<Text> = [
  "'",
  "’",
  "\"",
  ",",
  ";",
  " ",
  "\n",
  "=",
  "-",
  "+",
  "@",
  "＝",
  "1",
  "true",
  "?",
  "～",
  "A",
  "월",
  "\u{feff}",
  "\u{200d}",
  "\u{301}",
  "\u{212a}",
]

fn awkward_text(picks: [u8]) -> Text {
  picks.map(pick => awkward[Int(pick) % awkward.size]).join("")
}

test "awkward text can be joined, and survives being given back" (
  spelling: [u8; 3],
  meaning: [u8; 4],
) with scenarios {
  typed = Cells { spelling: awkward_text(spelling), meaning: awkward_text(meaning), hint: "" }
  with_files([deck_with(typed)], expect_sheets_round_trip)
}

test "any text can be joined, and survives being given back" (typed: Cells) with scenarios {
  with_files([deck_with(typed)], expect_sheets_round_trip)
}
