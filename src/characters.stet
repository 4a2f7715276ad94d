// Sorts characters into the kinds that matter when words are matched.
import unicode

// People type a Hangul filler or an empty braille cell where an app won't take a space.
pub fn is_gap(c: Char) -> Bool {
  // `tidying.as_seen` relies on this too, so it mustn't miss a space, or take in anything that
  // shows.
  claim if c.is_space() { result }
  claim if result {
    c.is_space() or unicode.is_default_ignorable_spec(Int(c)) or c == '\u{2800}'
  }

  c.is_space() or c is '\u{115f}' | '\u{1160}' | '\u{3164}' | '\u{ffa0}' | '\u{2800}'
}

// U+FFFC is what's left where a picture was pasted.
pub fn is_invisible(c: Char) -> Bool {
  unicode.is_default_ignorable(c) or c is '\u{0}'..='\u{1f}' | '\u{7f}'..='\u{9f}' | '\u{fffc}'
}

// That's any mark on a letter, even a vowel sign. Unicode calls the two half-width kana marks
// letters, but they match their full-width forms.
pub fn is_accent(c: Char) -> Bool {
  if c is '\u{0}'..='\u{7f}' | '가'..='힣' { return false }  // This saves most text a lookup.
  unicode.category(c) is :nonspacing_mark | :spacing_mark or c is '\u{ff9e}' | '\u{ff9f}'
}

// Returns и for й and = for ≠, or an accent itself if that's all there is.
pub fn without_accents(c: Char) -> Char {
  unicode.nfd("{c}").char_list().first_where(part => not is_accent(part)) else c
}

// Korean keyboards and dictionaries have several, which all stand for a word that's left out.
pub fn is_tilde(c: Char) -> Bool { c is '~' | '\u{ff5e}' | '\u{223c}' | '\u{301c}' }

// Phones type an apostrophe as ’, or as ‘ at the start of a word, and dictionaries print several
// kinds of hyphen. Any other character is returned as it is.
pub fn plain_punctuation(c: Char) -> Char {
  match c {
    '‘' | '’' | 'ʼ' | '`' => '\''
    _ if is_tilde(c) => '~'
    else => if unicode.category(c) is :dash_punctuation { '-' } else { c }
  }
}
