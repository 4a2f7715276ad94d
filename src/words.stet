// What makes two cards the same word.
import unicode
import unicode/forms

// One meaning of one spelling. Two cards are for the same word exactly when their Words are equal.
pub data Word { spelling_key: Text, meaning: Text }

pub Word is Ordered

// Case is ignored in the spelling but not in the meaning, where it can be all that tells "Turkey"
// from "turkey". Phones type an apostrophe as ’, or as ‘ at the start of a word.
pub fn Word.new(spelling: Str, meaning: Str) -> Word {
  claim result.meaning == tidy(meaning)

  plain_spelling = tidy(spelling).replace("’", "'").replace("‘", "'").replace("ʼ", "'")
  Word { spelling_key: unicode.name_key(plain_spelling), meaning: tidy(meaning) }
}

// Removes the differences that a reader can't see: extra spaces, the invisible characters that come
// along when text is pasted, and whether Hangul is stored as syllables or as separate letters.
pub fn tidy(text: Str) -> Text {
  claim utf8_chars(result) == forms.normalize_spec(:nfc, as_seen(text.chars.remaining()))

  kept = remove_unseen(text)
  proof forms.form_matches_spec(:nfc, kept)
  unicode.nfc(kept)
}

fn remove_unseen(text: Str) -> Text {
  claim utf8_chars(result) == as_seen(text.chars.remaining())

  var kept = "", is_after_space = false
  spec var done: [Char] = []
  for c in text.chars {
    invariant done + _rest.chars.remaining() == text.chars.remaining()
    invariant utf8_chars(kept) == as_seen(done) and is_after_space == ends_in_space(done)

    spec done = done + [c]
    if c.is_space() {
      is_after_space = true
    } else if not is_invisible(c) {
      if is_after_space and not kept.is_empty() { kept.push_char(' ') }
      kept.push_char(c)
      is_after_space = false
    }
  }

  kept
}

// This leaves out joiners and variation selectors, which change how their neighbors look.
fn is_invisible(c: Char) -> Bool {
  // Unicode agrees that none of these shows.
  claim if result { unicode.is_default_ignorable_spec(Int(c)) }

  match c {
    '\u{ad}' | '\u{200b}' | '\u{2060}' | '\u{feff}' => true  // These say where a line may break.
    '\u{61c}' | '\u{200e}' | '\u{200f}' => true  // These and the next say which way text runs.
    '\u{202a}'..='\u{202e}' | '\u{2066}'..='\u{2069}' => true
    else => false
  }
}

// Tidying never merges two meanings that a reader can tell apart, and never splits one.
pub proof fn meanings_match_as_seen(spelling: Str, meaning: Str, other: Str) {
  claim (Word(spelling, meaning) == Word(spelling, other)) == look_alike(meaning, other)

  forms.same_form_iff_equivalent(:nfc, remove_unseen(meaning), remove_unseen(other))
  unicode.utf8_round_trips_text(tidy(meaning))
  unicode.utf8_round_trips_text(tidy(other))
}

// Both have the same visible characters and gaps, or ones that Unicode calls equivalent.
pub spec fn look_alike(text: Str, other: Str) -> Bool {
  forms.are_equivalent(:nfc, as_seen(text.chars.remaining()), as_seen(other.chars.remaining()))
}

// The code points of the visible characters, with one space wherever there's a gap between two.
pub spec fn as_seen(chars: [Char]) -> [Int] {
  // No visible character is lost, added or moved.
  claim result.filter(code => code != ' ') == chars.filter(c => is_visible(c)).map(c => Int(c))

  last = chars.last() else return []
  earlier = chars[..chars.size - 1]
  seen = as_seen(earlier)
  if not is_visible(last) { return seen }
  if seen.size > 0 and ends_in_space(earlier) {
    seen + [' '] + [Int(last)]
  } else {
    seen + [Int(last)]
  }
}

spec fn is_visible(c: Char) -> Bool { not c.is_space() and not is_invisible(c) }

spec fn ends_in_space(chars: [Char]) -> Bool {
  last = chars.last() else return false
  last.is_space() or is_invisible(last) and ends_in_space(chars[..chars.size - 1])
}
