// What makes two cards the same word.
import unicode
import unicode/forms

// One meaning of one spelling. Two cards are for the same word exactly when their Words are equal.
pub data Word { spelling_key: Text, meaning: Text }

pub Word is Ordered

// Case and the forms of a character are ignored in the spelling but not in the meaning, where they
// can be all that tells "Turkey" from "turkey", or x² from x2.
pub fn Word.new(spelling: Str, meaning: Str) -> Word {
  claim utf8_chars(result.meaning) == as_meaning(meaning)

  Word {
    spelling_key: unicode.name_key(plain_spelling(spelling)),
    meaning: plain_tildes(tidy(meaning)),
  }
}

fn plain_tildes(text: Str) -> Text {
  claim utf8_chars(result) == with_plain_tildes(utf8_chars(text))

  var plain = ""
  spec var done: [Int] = []
  for c in text.chars {
    invariant done + utf8_chars(_rest) == utf8_chars(text)
    invariant utf8_chars(plain) == with_plain_tildes(done)

    spec done = done + [Int(c)]
    plain.push_char(if is_tilde(c) { '~' } else { c })
  }

  plain
}

// Korean keyboards and dictionaries have several, which all stand for a word that's left out.
fn is_tilde(c: Char) -> Bool { c is '~' | '\u{ff5e}' | '\u{223c}' | '\u{301c}' }

// Phones type an apostrophe as ’, or as ‘ at the start of a word. Dictionaries print several kinds
// of hyphen, and Korean keyboards have a mode for full-width letters.
fn plain_spelling(spelling: Str) -> Text {
  var plain = ""

  // NFKC would turn ´ into a space and an accent.
  for c in unicode.nfkc(tidy(spelling).replace("´", "'")).chars {
    plain.push_char(match c {
      '‘' | '’' | 'ʼ' | '`' => '\''
      _ if is_tilde(c) => '~'
      else => if unicode.category(c) is :dash_punctuation { '-' } else { c }
    })
  }

  if plain.is_ascii() { plain } else { drop_idle_joiners(plain) }
}

// A joiner that tidying kept is judged again, by the plain form that it now follows.
fn drop_idle_joiners(plain: Str) -> Text {
  var kept = "", base = ' '
  for c in plain.chars {
    if not is_invisible(c) {
      kept.push_char(c)
      if not is_accent(c) or c == iota_below { base = c }
    } else if changes_spelling(c, base) {
      kept.push_char(c)
    }
  }

  kept
}

// This accent becomes the letter ι when case is ignored.
const iota_below = '\u{345}'

// A joiner can't count after a digit or a Greek letter, since some of those match a form, such as ²
// or the micro sign, after which tidying drops it.
fn changes_spelling(c: Char, base: Char) -> Bool {
  changes_look(c, base) and not base.is_digit() and unicode.script(base) is not :greek
}

// Removes the differences that a reader can't see: extra spaces, the invisible characters that come
// along when text is pasted, and whether Hangul is stored as syllables or as separate letters.
// Tidying again changes nothing, so a word that's written out reads back the same.
pub fn tidy(text: Str) -> Text {
  claim utf8_chars(result) == forms.normalize_spec(:nfc, as_seen(text.chars.remaining()))

  kept = remove_unseen(text)
  proof forms.form_matches_spec(:nfc, kept)
  unicode.nfc(kept)
}

// Leaves out the invisible characters that tidying keeps, such as a selector after #.
pub fn without_joiners(tidy_text: Str) -> Text {
  var visible = ""
  for c in tidy_text.chars {
    if not is_invisible(c) { visible.push_char(c) }
  }

  visible
}

fn remove_unseen(text: Str) -> Text {
  claim utf8_chars(result) == as_seen(text.chars.remaining())

  var kept = "", base = ' ', is_after_gap = true
  spec var done: [Char] = []
  for c in text.chars {
    invariant done + _rest.chars.remaining() == text.chars.remaining()
    invariant utf8_chars(kept) == as_seen(done)
    invariant base == last_base(done) and is_after_gap == ends_in_gap(done)

    spec done = done + [c]
    if is_gap(c) {
      base = ' '
      is_after_gap = true
    } else if not is_invisible(c) {
      if is_after_gap and not kept.is_empty() { kept.push_char(' ') }
      kept.push_char(c)
      if not is_accent(c) { base = c }
      is_after_gap = false
    } else if changes_look(c, base) {
      kept.push_char(c)
    }
  }

  kept
}

// People type a Hangul filler or an empty braille cell where an app won't take a space.
fn is_gap(c: Char) -> Bool {
  // `as_seen` relies on this too, so it mustn't miss a space, or take in anything that shows.
  claim if c.is_space() { result }
  claim if result {
    c.is_space() or unicode.is_default_ignorable_spec(Int(c)) or c == '\u{2800}'
  }

  c.is_space() or c is '\u{115f}' | '\u{1160}' | '\u{3164}' | '\u{ffa0}' | '\u{2800}'
}

// U+FFFC is what's left where a picture was pasted.
fn is_invisible(c: Char) -> Bool {
  unicode.is_default_ignorable(c) or c is '\u{0}'..='\u{1f}' | '\u{7f}'..='\u{9f}' | '\u{fffc}'
}

// That's any mark on a letter, even a vowel sign. Unicode calls the two half-width kana marks
// letters, but they match their full-width forms.
fn is_accent(c: Char) -> Bool {
  if c is '\u{0}'..='\u{7f}' | '가'..='힣' { return false }  // This saves most text a lookup.
  unicode.category(c) is :nonspacing_mark | :spacing_mark or c is '\u{ff9e}' | '\u{ff9f}'
}

// A joiner, a variation selector or a flag's tag changes how an emoji looks, or a letter in a
// script such as Arabic. It does nothing to English, Korean or a tilde. The base is the character
// that it follows. Accents have no say, since they can be stored in several ways and orders.
fn changes_look(c: Char, base: Char) -> Bool {
  is_modifier = match c {
    '\u{200c}' | '\u{200d}' | '\u{180b}'..='\u{180f}' | '\u{fe00}'..='\u{fe0f}' => true
    '\u{e0020}'..='\u{e007f}' | '\u{e0100}'..='\u{e01ef}' => true
    else => false
  }

  if not is_modifier { return false }
  bare = without_accents(base)
  match bare {
    '0'..='9' | '#' | '*' => c == '\u{fe0f}'  // That makes the emoji of a key.
    '©' | '®' => true
    '\u{0}'..='\u{36f}' => false
    else => unicode.script(bare) is not :latin | :hangul and not is_tilde(bare)
  }
}

// Returns и for й and = for ≠, or an accent itself if that's all there is.
fn without_accents(c: Char) -> Char {
  unicode.nfd("{c}").char_list().first_where(part => not is_accent(part)) else c
}

// Two meanings that a reader can tell apart by more than a tilde's shape are never merged, and one
// meaning is never split.
pub proof fn meanings_match_as_seen(spelling: Str, meaning: Str, other: Str) {
  claim (Word(spelling, meaning) == Word(spelling, other)) == look_alike(meaning, other)

  unicode.utf8_round_trips_text(Word(spelling, meaning).meaning)
  unicode.utf8_round_trips_text(Word(spelling, other).meaning)
}

// Both have the same visible characters and gaps, or ones that Unicode calls equivalent, apart from
// the shapes of their tildes.
pub spec fn look_alike(text: Str, other: Str) -> Bool { as_meaning(text) == as_meaning(other) }

pub spec fn as_meaning(text: Str) -> [Int] {
  with_plain_tildes(forms.normalize_spec(:nfc, as_seen(text.chars.remaining())))
}

spec fn with_plain_tildes(codes: [Int]) -> [Int] {
  codes.map(code => if code is 0xff5e | 0x223c | 0x301c { 0x7e } else { code })
}

// The code points of the visible characters and of those that change their look, with one space
// wherever there's a gap between two.
pub spec fn as_seen(chars: [Char]) -> [Int] {
  // No visible character is lost, added or moved.
  claim result.filter(code => code != ' ' and not unicode.is_default_ignorable_spec(code))
    == chars.filter(c => is_visible(c)).map(c => Int(c))

  last = chars.last() else return []
  earlier = chars[..chars.size - 1]
  seen = as_seen(earlier)
  if not is_visible(last) {
    return if changes_look(last, last_base(earlier)) { seen + [Int(last)] } else { seen }
  }

  if seen.size > 0 and ends_in_gap(earlier) {
    seen + [' '] + [Int(last)]
  } else {
    seen + [Int(last)]
  }
}

// This goes by Unicode's tables, apart from U+FFFC, and doesn't share the code's idea of what's
// invisible.
spec fn is_visible(c: Char) -> Bool {
  is_control = Int(c) < 0x20 or 0x7f <= Int(c) < 0xa0
  not is_gap(c)
    and not is_control
    and not unicode.is_default_ignorable_spec(Int(c))
    and c != '\u{fffc}'
}

// Nothing is visible after the last gap, or at all.
spec fn ends_in_gap(chars: [Char]) -> Bool {
  last = chars.last() else return true
  is_gap(last) or not is_visible(last) and ends_in_gap(chars[..chars.size - 1])
}

// The last visible character that isn't an accent, or a space if there's none or a gap follows it.
spec fn last_base(chars: [Char]) -> Char {
  last = chars.last() else return ' '
  if is_gap(last) { return ' ' }
  if is_visible(last) and not is_accent(last) { last } else { last_base(chars[..chars.size - 1]) }
}
