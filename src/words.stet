// What makes two cards the same word.
import unicode
import unicode/forms
import ./characters
import ./joiners
import ./tidying { tidy }

// One meaning of one spelling. Two cards are for the same word exactly when their Words are equal.
pub data Word { spelling_key: Text, meaning: Text }

pub Word is Ordered

// Case and the forms of a character are ignored in the spelling but not in the meaning, where they
// can be all that tells "Turkey" from "turkey", or x² from x2.
pub fn Word.new(spelling: Str, meaning: Str) -> Word {
  claim utf8_chars(result.meaning) == as_meaning(meaning)

  Word { spelling_key: key_of(tidy(spelling)), meaning: plain_tildes(tidy(meaning)) }
}

// NFKC gives the plain form of a character such as a full-width letter, which Korean keyboards have
// a mode for. It would turn ´ into a space and an accent, so that's replaced first.
fn key_of(tidy_spelling: Str) -> Text {
  var plain = ""
  for c in unicode.nfkc(tidy_spelling.replace("´", "'")).chars {
    plain.push_char(characters.plain_punctuation(c))
  }

  unicode.name_key(joiners.filter_for_key(plain))
}

fn plain_tildes(text: Str) -> Text {
  claim utf8_chars(result) == with_plain_tildes(utf8_chars(text))

  var plain = ""
  spec var done: [Int] = []
  for c in text.chars {
    invariant done + utf8_chars(_rest) == utf8_chars(text)
    invariant utf8_chars(plain) == with_plain_tildes(done)

    spec done = done + [Int(c)]
    plain.push_char(if characters.is_tilde(c) { '~' } else { c })
  }

  plain
}

// Two meanings that a reader can tell apart by more than a tilde's shape are never merged, and one
// meaning is never split.
pub proof fn meanings_match_as_seen(spelling: Str, meaning: Str, other: Str) {
  claim (Word(spelling, meaning) == Word(spelling, other)) == look_alike(meaning, other)

  // The claim of `Word.new` is about code points, and those determine a text.
  unicode.utf8_round_trips_text(Word(spelling, meaning).meaning)
  unicode.utf8_round_trips_text(Word(spelling, other).meaning)  // The same goes for the other.
}

// Both have the same visible characters and gaps, or ones that Unicode calls equivalent, apart from
// the shapes of their tildes.
pub spec fn look_alike(text: Str, other: Str) -> Bool { as_meaning(text) == as_meaning(other) }

pub spec fn as_meaning(text: Str) -> [Int] {
  with_plain_tildes(forms.normalize_spec(:nfc, tidying.as_seen(text.chars.remaining())))
}

spec fn with_plain_tildes(codes: [Int]) -> [Int] {
  codes.map(code => if code is 0xff5e | 0x223c | 0x301c { 0x7e } else { code })
}
