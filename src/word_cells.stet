// Reads a word from two cells of a deck or a sheet, and refuses it if it's blank or damaged. Damage
// matters most here, since two meanings that were damaged alike would become one word.
import ./joiners
import ./tables { Row }
import ./tidying { tidy }
import ./words { Word }

// The pair of columns that a word came from, so that a refusal can name them.
pub table Columns | spelling: Str | meaning: Str {
  own             | "word"        | "meaning"
  target          | "to_word"     | "to_meaning"
}

// Each message follows a column's name.
table Problem   | message: Str {
  blank         | "can't be blank"
  lost_characters
    | "has \u{fffd} where text was lost; type it again, and save the file as \"CSV UTF-8\""
  formula_error | "is a spreadsheet's #NAME? error; format the cell as text, and type it again"
  lost_hangul   | "has ?? and no Hangul; save the original again as \"CSV UTF-8\""
}

// Takes both texts as they were typed. Returns the word, and its spelling as it should be shown.
pub fn parse(row: Row, columns: Columns, spelling: Str, meaning: Str) -> (Word, Text) {
  tidy_spelling = tidy(spelling)
  word = Word(tidy_spelling, meaning)
  if text_problem(tidy_spelling) is some(problem) {
    fail row.invalid("{columns.spelling} {problem.message}")
  }

  if meaning_problem(word.meaning) is some(problem) {
    fail row.invalid("{columns.meaning} {problem.message}")
  }

  (word, tidy_spelling)
}

// What can be wrong with either a spelling or a meaning.
fn text_problem(tidy_text: Str) -> Problem? {
  if tidy_text.is_empty() { return :blank }
  if has_lost_characters(tidy_text) { return :lost_characters }
  if is_formula_error(tidy_text) { return :formula_error }
  none
}

fn meaning_problem(meaning: Str) -> Problem? {
  if text_problem(meaning) is some(problem) { return problem }
  if has_lost_hangul(meaning) { :lost_hangul } else { none }
}

// A program that reads a file in the wrong encoding puts U+FFFD for what it can't decode.
fn has_lost_characters(text: Str) -> Bool { text.contains("\u{fffd}") }

// A spreadsheet takes text such as -able for a formula, and saves its error in place of the text.
// Tidying keeps a joiner that makes an emoji of the #, so that's set aside here.
fn is_formula_error(tidy_text: Str) -> Bool {
  // Tidy text never begins with a joiner, so this saves nearly all text from being copied.
  if not tidy_text.starts_with("#") { return false }
  tidy_text.chars.filter(c => not joiners.is_joiner(c)) == "#NAME?".char_list()
}

// An encoding that lacks Hangul saves each syllable as a question mark. A real meaning may have one
// of those, or several beside its Hangul.
fn has_lost_hangul(meaning: Str) -> Bool { meaning.contains("??") and meaning.is_ascii() }
