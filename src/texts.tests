// Follows what a student typed through the whole command. The claims start from cards and end at
// lists, so only tests notice a cell that's changed as it's read or written.
import csv
import unicode
import server/scenarios { read_file, run_command, write_file }
import ./main
import ./samples { header }
import ./words { tidy }

data Cells { spelling: Text, meaning: Text, hint: Text }

fn quoted(cell: Str) -> Text { "\"" + cell.replace("\"", "\"\"") + "\"" }

// Imports one overdue card, so that each file has a row about it, and returns the exit code.
fn import_card(typed: Cells) -> Int {
  write_file(
    "decks/amy.csv",
    header
      + "{quoted(typed.spelling)},{quoted(typed.meaning)},recall,1,2027-03-01,{quoted(typed.hint)}",
  )

  run_command("decks --out out --start 2027-03-02 --daily-limit 1").exit_code
}

fn app_rows(file: Str) -> List<List<Text>> {
  text = read_file("out/{file}.csv") else panic("that file is written")
  csv.rows(text, ',')[1..]
}

fn teacher_rows(file: Str) -> List<List<Text>> {
  app_rows(file).map(row => row.map(cell => csv.unescape_formula(cell)))
}

fn expect_in_every_file(written: Cells) {
  subject: List<Text> = ["amy", "1", written.spelling, written.meaning]
  expect app_rows("deck") == [["1", written.spelling, written.meaning, "1"]]
  expect app_rows("progress") == [subject + ["1", "1", "2027-03-02", "listening reading"]]
  expect teacher_rows("postponements")
    == [subject + ["1", "2027-03-01", "2027-03-02", "1", "overdue"]]
  expect teacher_rows("lost_hints")
    == if written.hint.is_empty() { [] } else { [subject + ["recall", written.hint]] }
  expect teacher_rows("joins") == [[written.spelling, written.meaning, "1", "1", "", ""]]
}

test "awkward text arrives exactly as it was typed" with scenarios {
  text = each(
    "Turkey (나라), not turkey; 칠면조/터키!",
    "\"it’s\" 'quoted' \\ 👨\u{200d}🍳",
    "=1+1",
    "'=1+1",
    "007",
    "길다".repeat(5000),
  )

  typed = Cells { spelling: text, meaning: text, hint: "{text}\r\n\n\t second  line\u{200b}" }
  scenarios.run(main.main, autostart: false, () => {
    expect import_card(typed) == 0
    expect_in_every_file(typed)
  })
}

test "every file writes a meaning with ~, but a spelling and a hint keep their tildes"
    with scenarios {
  text = "{each("～", "∼", "〜")}을 보다"
  scenarios.run(main.main, autostart: false, () => {
    expect import_card(Cells { spelling: text, meaning: text, hint: text }) == 0
    expect_in_every_file(Cells { spelling: text, meaning: "~을 보다", hint: text })
  })
}

fn looks_like_rows(cell: Str) -> Bool {
  lines = cell.lower_ascii().split('\n').map(line => copy line)
  lines.size > 1 and lines.any(line => {
    pieces = line.split(',').map(piece => unicode.trim(piece))
    pieces.any(piece => piece is "listening" | "reading" | "recall") and pieces.any(piece => {
      sign = piece.bytes.filter(byte => not byte.is_digit())
      piece.size > sign.size and piece.starts_with(sign) and sign is [] | ['+'] | ['-']
    })
  })
}

test "any text arrives tidied, unless it's blank or damaged" (typed: Cells) with scenarios {
  written = Cells {
    spelling: tidy(typed.spelling),
    meaning: tidy(typed.meaning).replace("～", "~").replace("∼", "~").replace("〜", "~"),
    hint: if tidy(typed.hint).is_empty() { "" } else { unicode.trim(typed.hint) },
  }

  is_damaged = written.meaning.is_ascii() and written.meaning.contains("??")
    or looks_like_rows(typed.spelling)
    or looks_like_rows(typed.meaning)
    or looks_like_rows(typed.hint)
  scenarios.run(main.main, autostart: false, () => {
    if written.spelling.is_empty() or written.meaning.is_empty() or is_damaged {
      expect import_card(typed) == 1
    } else {
      expect import_card(typed) == 0
      expect_in_every_file(written)
    }
  })
}
