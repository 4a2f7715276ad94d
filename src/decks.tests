import csv
import ./fixtures { date, header }

const swallowed_card = "a cell of several lines seems to hold a card; look for a stray \""

fn refusal(deck: [u8]) -> Text {
  _ = parse(deck) catch e { return e.message }
  "accepted"
}

test "reads a deck as a spreadsheet saves it" {
  deck = parse(
    "\u{feff}Hint,Word, Meaning ,Ease,Skill,Due,Interval_Days,,\r\n"
      + "\"money,\nnot river\",Bank ,은행,2.5,Recall,2027-03-02, 12,,\r\n"
      + ",,,,,,,,\r\n"
      + " ,bank,둑,,listening,,0,,\r\n"
  )

  expect deck.ignored_columns == ["ease"]
  expect deck.cards == [
    Card {
      word: Word("bank", "은행"),
      spelling: "Bank",
      skill: :recall,
      earned_days: 12,
      due: Date.of(2027, 3, 2),
      hint: "money,\nnot river",
    },
    Card {
      word: Word("bank", "둑"),
      spelling: "bank",
      skill: :listening,
      earned_days: 0,
      due: none,
      hint: "",
    },
  ]
}

test "a note in a column with no name is noticed, and an empty column isn't" {
  deck = parse("tags,," + header + ",ask the teacher,pear,배,recall,0,,")
  expect deck.ignored_columns == ["unnamed"]
}

test "a blank row is skipped, above the headings too, and however many cells it has" {
  blank = each("  \n", ",,\n", ",,,,,\n")
  expect refusal(blank + header + "pear,배,recall,0,,\n" + blank) == "accepted"
}

test "columns that are ignored may share a heading" {
  deck = parse("example,Example," + header + "a ripe pear,a pear tree,pear,배,recall,0,,")
  expect deck.ignored_columns == ["example"]
}

test "a hint with nothing to see is no hint" {
  expect parse(header + "pear,배,recall,0,,\u{200b}").cards[0].hint.is_empty()
}

table Blank  | text: Str {
  empty      | ""
  spaces     | " \u{a0}"
  zero_width | "\u{200b}"
}

type Heading = note | example

data BlankRow { at: u8, cells: List<Blank> }
data OtherColumn { at: u8, heading: Heading? }

test "blank rows, other columns and blank hints never change a deck's cards" (
  blank_rows: List<BlankRow>,
  others: List<OtherColumn>,
  no_hint: Blank,
) {
  plain = header + "bank,은행,recall,8,2027-03-02,돈\npear,배,reading,0,,"
  var rows = csv.rows(plain + no_hint.text, ',')
  for other in others {
    at = Int(other.at) % (rows[0].size + 1)
    rows[0].insert(at, other.heading?.name else "")
    for edit row in rows[1..] { row.insert(at, "x") }
  }

  for blank in blank_rows {
    rows.insert(Int(blank.at) % (rows.size + 1), blank.cells.map(cell => copy cell.text))
  }

  deck = parse(rows.map(row => row.join(",")).join("\n"))
  expect deck.cards == parse(plain).cards
  expect Set.of(deck.ignored_columns)
    == Set.of(others.map(other => copy (other.heading?.name else "unnamed")))
}

test "two columns with the heading of one that's needed are refused" {
  expect refusal("Hint," + header + "fruit,pear,배,recall,0,,")
    == "line 1: two columns have the same name"
}

test "a row that lacks a cell is refused" {
  expect refusal(header + "pear,배,recall,0,")
    == "line 2: a row has a different number of cells than the header"
}

test "a deck may have no cards" { expect parse(header).cards.is_empty() }

test "a bad row is refused with its line" {
  expect refusal(header + "\u{200b},뜻,recall,1,2027-03-02,") == "line 2: word can't be blank"
  expect refusal(header + "\na, ,recall,1,2027-03-02,") == "line 3: meaning can't be blank"
  expect refusal(header + "a,뜻,writing,1,2027-03-02,")
    == "line 2: skill must be listening, reading or recall"
  expect refusal(header + "a,뜻,recall,{each("", "-1", "2.5", "9223372036854775808")},2027-03-02,")
    == "line 2: interval_days must be a whole number, 0 or more"
  expect refusal(header + "a,뜻,recall,{each("1,", "0,soon", "1,2027-02-29")},")
    == "line 2: due must be a date such as 2027-03-02, or blank if interval_days is 0"
}

test "a meaning that only looks blank is refused, since it would merge a spelling's meanings" {
  expect refusal(header + "bank,\u{3164},recall,0,,") == "line 2: meaning can't be blank"
}

test "a row that holds nothing but a hint is refused, and not skipped as blank" {
  expect refusal(header + ",,,,,not the river") == "line 2: word can't be blank"
}

test "any interval and date are read exactly" (earned_days: Days, days_on: u16) {
  due = date("2000-01-01").plus_days(days_on) else panic("that's in the calendar")
  [card] = parse(header + "a,뜻,recall,{earned_days},{due},").cards else panic("there's one row")
  expect card.earned_days == earned_days and card.due == due
}

test "a hint with an unquoted comma is refused, and not cut short" {
  expect refusal(header + "a,뜻,recall,1,2027-03-02,one, two")
    == "line 2: a row has a different number of cells than the header"
}

test "a deck with a missing column is refused" {
  expect refusal("word,meaning,skill,interval,due,hints\n")
    == "the first row lacks these columns: interval_days, hint"
  expect refusal("")
    == "the first row lacks these columns: word, meaning, skill, interval_days, due, hint"
}

test "a deck in Korean Windows's own encoding is refused" {
  expect refusal(concat([header, "pear,", [0xb9, 0xe8], ",recall,0,,"]))
    == "it isn't UTF-8; in Excel, save it as \"CSV UTF-8\""
}

type Column = Int where 0 <= it < 7
type RowCount = Int where 1 <= it <= 3

// With both quotes in one column, the deck is still valid CSV and its rows have the right size.
data StrayQuotes { column: Column, first_row: RowCount, more_rows: RowCount }

test "stray quotes in any column never swallow a card unnoticed" (
  quotes: StrayQuotes,
  skill: Skill,
  earned_days: Days,
  swaps: List<(Column, Column)>,
  is_crlf: Bool,
) {
  card = "pear,배,{skill.name},{earned_days},2027-03-02,ripe,noun\n"
  var rows = csv.rows(header.trim() + ",note\n" + card.repeat(7), ',')
  for edit row in rows {
    for (one, other) in swaps { row.swap(one, other) }
  }

  // If a card is only partly inside the quotes, they may part its skill from its interval.
  parts_them = rows[0][..quotes.column].count(name => name is "skill" | "interval_days") == 1
  last_row = quotes.first_row + quotes.more_rows + Int(parts_them)
  rows[quotes.first_row][quotes.column].insert(0, "\"")
  rows[last_row][quotes.column].add("\"")
  expect refusal(rows.map(row => row.join(",")).join(if is_crlf { "\r\n" } else { "\n" }))
    == "line {quotes.first_row + 1}: {swallowed_card}"
}

test "a stray quote in the headings never swallows a card unnoticed" {
  expect refusal(header.trim() + ",\"note\npear,배,recall,0,,,about 12\"")
    == "line 1: {swallowed_card}"
}

test "a line looks like a card whatever its case, its spaces and the size of its number" {
  line = each(" Recall\u{a0}, 12 ", "+7,x,READING", "listening,-1", "recall,9223372036854775808")
  hint = each("{line}\n", "\r\n{line}")
  expect refusal(header + "a,뜻,recall,0,,\"two\nlines\"\nb,뜻,recall,0,,\"{hint}\"")
    == "line 4: {swallowed_card}"
}

test "a cell is valid if it has just one line, or no line that looks like a card" {
  hint = each(
    "weak at\nlistening, reading",
    "listening,\n12",
    "unit\nlistening 12, 13",
    "unit\nrecall, 2.5, 2027-03-02, -,",
    "test, listening, 12",
  )

  expect parse(header + "a,뜻,recall,0,,\"{hint}\"").cards.map(card => card.hint) == [hint]
}

test "a damaged deck is read or refused, without a panic" (position: u16, new_byte: u8?) {
  var deck =
    concat([header, "bank,은행,recall,12,2027-03-02,\"a \"\"b\"\",\nc\"\r\npear,배,reading,0,,"])
  index = Int(position) % deck.size
  if new_byte is some(byte) { deck[index] = byte } else { deck.truncate(index) }
  expect not refusal(deck).is_empty()
}
