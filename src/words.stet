// What makes two cards the same word.
import unicode

// One meaning of one spelling. Two cards are for the same word exactly when their Words are equal.
pub data Word { spelling_key: Text, meaning: Text }

pub Word is Ordered

// Case is ignored in the spelling but not in the meaning, where it can be all that tells "Turkey"
// from "turkey". Phones type an apostrophe as ’.
pub fn Word.new(spelling: Str, meaning: Str) -> Word {
  claim result.meaning == tidy(meaning)

  Word { spelling_key: unicode.name_key(tidy(spelling).replace("’", "'")), meaning: tidy(meaning) }
}

// Removes the differences that a reader can't see: extra spaces, the invisible characters that come
// along when text is pasted, and whether Hangul is stored as syllables or as separate letters.
pub fn tidy(text: Str) -> Text {
  visible = text.replace("\u{200b}", "").replace("\u{feff}", "").replace("\u{ad}", "")
  unicode.nfc(unicode.words(visible).join(" "))
}
