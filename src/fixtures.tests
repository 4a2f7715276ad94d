// Short ways for tests to write their inputs, and the messages that several of them expect.
import time { Date }
import ./days_off { DaysOff }
import ./decks { Card }
import ./join_sheets
import ./joins { Joins }

pub const header = "word,meaning,skill,interval_days,due,hint\n"
pub const sheet_header = "word,meaning,to_word,to_meaning\n"

// What's said of a cell whose text was lost, after its column's name.
pub const lost_characters =
  "has \u{fffd} where text was lost; type it again, and save the file as \"CSV UTF-8\""

pub const lost_to_formula =
  "is a spreadsheet's #NAME? error; format the cell as text, and type it again"

pub const lost_hangul = "has ?? and no Hangul; save the original again as \"CSV UTF-8\""

pub fn date(text: Str) -> Date { Date.parse(text) else panic("that's a date") }

pub fn closed_on(list: Str) -> DaysOff { DaysOff.parse(list) else panic("those are days off") }

// Each row is a line of an old deck.
pub fn cards(rows: [Str]) -> List<Card> { decks.parse(header + rows.join("\n")).cards }

// Each row is a word, its meaning, and its target's.
pub fn sheet(rows: [Str]) -> Joins { join_sheets.parse(sheet_header + rows.join("\n")) }
