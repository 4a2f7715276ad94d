// Reads one student's old deck, which is a CSV file with a row for each card.
import csv
import time { Date }
import unicode
import ./words { Word }

pub type Skill = listening | reading | recall
pub type Days = Int where it >= 0

pub data Card {
  word: Word,
  spelling: Text,  // With the capitals that the student typed.
  skill: Skill,
  earned_days: Days,
  due: Date?,  // This is none if the card was never studied.
  hint: Text,  // This is empty if the card has none.
} where due is not none or earned_days == 0

pub data Deck {
  cards: List<Card>,
  ignored_columns: List<Text>,  // Only those that hold something.
}

// Why a deck was refused, in words for the person who has to mend it.
pub data InvalidDeck { message: Text }

// A deck needs `hint` even if it has no hints, or a misnamed column would lose them unreported.
const columns: List<Text> = ["word", "meaning", "skill", "interval_days", "due", "hint"]

pub fn parse(bytes: [u8]) -> Deck {
  text = bytes.utf8()
    else fail InvalidDeck { message: "it isn't UTF-8; in Excel, save it as \"CSV UTF-8\"" }
  parse_rows(text) catch csv.ParseError(problem) {
    fail InvalidDeck { message: "line {problem.line}: {problem.kind.message()}" }
  }
}

type Row { line: Int, headings: [Text], cells: [Text] } where cells.size == headings.size

// csv.named_reader would refuse a short blank row, and a repeated heading that isn't needed.
fn parse_rows(text: Str) -> Deck {
  var reader = csv.reader(text, ',')
  headings = read_headings(edit reader)
  var cards = List<Card>(), ignored_columns = Set<Text>()
  while next_filled_row(edit reader) {
    if reader.row.size != headings.size {
      fail csv.ParseError { line: reader.line, kind: :wrong_cell_count }
    }

    cards.push(parse_card(Row { line: reader.line, headings, cells: reader.row }))
    for at, name in headings {
      if columns.has(name) or reader.row[at].is_blank() { continue }
      ignored_columns.add(if name.is_empty() { "unnamed" } else { name })
    }
  }

  Deck { cards, ignored_columns: ignored_columns.keys() }
}

fn read_headings(edit reader: csv.Reader) -> List<Text> {
  headings: List<Text> = if next_filled_row(edit reader) {
    reader.row.map(name => name.trim().lower_ascii())
  } else {
    []
  }

  missing = columns.filter(name => not headings.has(name))
  if not missing.is_empty() {
    fail InvalidDeck { message: "the first row lacks these columns: {missing.join(", ")}" }
  }

  if columns.any(name => headings.count(heading => heading == name) > 1) {
    fail csv.ParseError { line: reader.line, kind: :duplicate_column }
  }

  headings
}

// A spreadsheet saves a row that was cleared as a line of commas.
fn next_filled_row(edit reader: csv.Reader) -> Bool {
  while reader.next() {
    if reader.row.any(cell => has_swallowed_card(cell)) {
      fail InvalidDeck {
        message: "line {reader.line}: a cell of several lines seems to hold a card; "
          + "look for a stray \"",
      }
    }

    if not reader.row.all(cell => cell.is_blank()) { return true }
  }

  false
}

// Two stray quotes turn all the rows between them into one cell, which is still valid CSV.
fn has_swallowed_card(cell: Str) -> Bool {
  cell.has('\n') and cell.split('\n').any(line => {
    pieces = line.split(',').map(piece => unicode.trim(piece))
    pieces.any(piece => parse_skill(piece) is not none)
      and pieces.any(piece => is_whole_number(piece))
  })
}

// It may be too large for an Int.
fn is_whole_number(text: Str) -> Bool {
  digits = text.strip_prefix("+") else text.trim_prefix("-")
  not digits.is_empty() and digits.bytes.all(byte => byte.is_digit())
}

fn parse_card(row: Row) -> Card {
  spelling = words.tidy(cell(row, "word"))
  word = Word(spelling, cell(row, "meaning"))
  if spelling.is_empty() { fail invalid_row(row, "word can't be blank") }
  if word.meaning.is_empty() { fail invalid_row(row, "meaning can't be blank") }
  if word.meaning.contains("??") and word.meaning.is_ascii() {
    fail invalid_row(row, "meaning has ?? and no Hangul; save the original again as \"CSV UTF-8\"")
  }

  skill = parse_skill(cell(row, "skill"))
    else fail invalid_row(row, "skill must be listening, reading or recall")
  earned_days = parse_days(cell(row, "interval_days"))
    else fail invalid_row(row, "interval_days must be a whole number, 0 or more")

  due_text = cell(row, "due")
  due = Date.parse(due_text)
  is_unstudied = due_text.is_empty() and earned_days == 0
  if due is none and not is_unstudied {
    fail invalid_row(row, "due must be a date such as 2027-03-02, or blank if interval_days is 0")
  }

  hint = cell(row, "hint")
  Card {
    word,
    spelling,
    skill,
    earned_days,
    due,
    hint: if words.tidy(hint).is_empty() { "" } else { hint },
  }
}

fn parse_skill(text: Str) -> Skill? { Skill.from_name(text.lower_ascii()) }

fn parse_days(text: Str) -> Days? { Days.of(try text.to_int()) }

fn cell(row: Row, column: Str) -> Text {
  at = row.headings.find(column) else panic("the deck's columns have been checked")
  unicode.trim(row.cells[at])
}

fn invalid_row(row: Row, problem: Str) -> InvalidDeck {
  InvalidDeck { message: "line {row.line}: {problem}" }
}
