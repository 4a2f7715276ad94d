// Short ways for tests to write their inputs.
import time { Date }
import ./decks { Card }
import ./join_sheets
import ./joins { Joins }

pub const header = "word,meaning,skill,interval_days,due,hint\n"

pub fn date(text: Str) -> Date { Date.parse(text) else panic("that's a date") }

// Each row is a line of an old deck.
pub fn cards(rows: [Str]) -> List<Card> { decks.parse(header + rows.join("\n")).cards }

// Each row is a word, its meaning, and its target's.
pub fn sheet(rows: [Str]) -> Joins {
  join_sheets.parse("word,meaning,to_word,to_meaning\n" + rows.join("\n"))
}
