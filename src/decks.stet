// Reads one student's old deck, which is a CSV file with a row for each card.
import time { Date }
import unicode
import ./tables { Row }
import ./tidying { tidy }
import ./word_cells
import ./words { Word }

pub type Skill = listening | reading | recall
pub type Days = Int where it >= 0

pub data Card {
  word: Word,
  spelling: Text,  // With the capitals that the student typed.
  skill: Skill,
  earned_days: Days,
  due: Date?,  // This is none if the card was never studied.
  hint: Text,  // This is empty if the card has none.
} where due is not none or earned_days == 0

pub data Deck {
  cards: List<Card>,
  ignored_columns: List<Text>,  // Only those that hold something.
}

// A deck needs `hint` even if it has no hints, or a misnamed column would lose them unreported.
const columns: List<Text> = ["word", "meaning", "skill", "interval_days", "due", "hint"]

pub fn parse(bytes: [u8]) -> Deck {
  var cards = List<Card>()
  ignored_columns =
    tables.for_each_row(bytes, columns, cell_problem, row => cards.push(parse_card(row)))
  Deck { cards, ignored_columns }
}

fn cell_problem(cell: Str) -> Text? {
  if not has_swallowed_card(cell) { return none }
  "a cell of several lines seems to hold a card; look for a stray \""
}

// Two stray quotes turn all the rows between them into one cell, which is still valid CSV.
fn has_swallowed_card(cell: Str) -> Bool {
  cell.has('\n') and cell.split('\n').any(line => {
    pieces = line.split(',').map(piece => unicode.trim(piece))
    pieces.any(piece => parse_skill(piece) is not none)
      and pieces.any(piece => is_whole_number(piece))
  })
}

// It may be too large for an Int.
fn is_whole_number(text: Str) -> Bool {
  digits = text.strip_prefix("+") else text.trim_prefix("-")
  not digits.is_empty() and digits.bytes.all(byte => byte.is_digit())
}

fn parse_card(row: Row) -> Card {
  (word, spelling) = word_cells.parse(row, :own, row.cell("word"), row.cell("meaning"))
  skill = parse_skill(row.cell("skill"))
    else fail row.invalid("skill must be listening, reading or recall")
  earned_days = parse_days(row.cell("interval_days"))
    else fail row.invalid("interval_days must be a whole number, 0 or more")

  due_text = row.cell("due")
  due = Date.parse(due_text)
  is_unstudied = due_text.is_empty() and earned_days == 0
  if due is none and not is_unstudied {
    fail row.invalid("due must be a date such as 2027-03-02, or blank if interval_days is 0")
  }

  hint = row.cell("hint")
  Card {
    word,
    spelling,
    skill,
    earned_days,
    due,
    hint: if tidy(hint).is_empty() { "" } else { hint },
  }
}

fn parse_skill(text: Str) -> Skill? { Skill.from_name(text.lower_ascii()) }

fn parse_days(text: Str) -> Days? { Days.of(try text.to_int()) }
