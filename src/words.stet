// What makes two cards the same word.
import unicode

// One meaning of one spelling. Two cards are for the same word exactly when their Words are equal.
pub data Word { spelling_key: Text, meaning: Text }

pub Word is Ordered

// Case is ignored in the spelling but not in the meaning, where it can be all that tells "Turkey"
// from "turkey". Phones type an apostrophe as ’, or as ‘ at the start of a word.
pub fn Word.new(spelling: Str, meaning: Str) -> Word {
  claim result.meaning == tidy(meaning)

  plain_spelling = tidy(spelling).replace("’", "'").replace("‘", "'").replace("ʼ", "'")
  Word { spelling_key: unicode.name_key(plain_spelling), meaning: tidy(meaning) }
}

// Removes the differences that a reader can't see: extra spaces, the invisible characters that come
// along when text is pasted, and whether Hangul is stored as syllables or as separate letters.
pub fn tidy(text: Str) -> Text { unicode.nfc(remove_unseen(text)) }

fn remove_unseen(text: Str) -> Text {
  var kept = "", is_after_space = false
  for c in text.chars {
    if c.is_space() {
      is_after_space = true
    } else if not is_invisible(c) {
      if is_after_space and not kept.is_empty() { kept.push_char(' ') }
      kept.push_char(c)
      is_after_space = false
    }
  }

  kept
}

// This leaves out joiners and variation selectors, which change how their neighbors look.
fn is_invisible(c: Char) -> Bool {
  match c {
    '\u{ad}' | '\u{200b}' | '\u{2060}' | '\u{feff}' => true  // These say where a line may break.
    '\u{61c}' | '\u{200e}' | '\u{200f}' => true  // These and the next say which way text runs.
    '\u{202a}'..='\u{202e}' | '\u{2066}'..='\u{2069}' => true
    else => false
  }
}
