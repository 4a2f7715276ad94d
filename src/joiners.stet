// Decides which joiners count when words are matched. They have nothing to do with a teacher's
// joins.
//
// A joiner is any invisible character that can change the look of what comes before it: a
// zero-width joiner or non-joiner, a variation selector, or a flag's tag. It's judged by its base,
// which is the character that it follows. Accents have no say, since they can be stored in several
// ways and orders.
import unicode
import ./characters

// All text is tidied. A spelling then goes on to become a key, in which fewer joiners count.
pub type Stage = tidy_text | spelling_key

type BaseKind = english_or_korean | digit | hash_or_star | greek | other

// Whether the character is a joiner that's kept after this base.
pub fn counts(c: Char, base: Char, stage: Stage) -> Bool {
  is_joiner(c) and counts_after(kind_of(base), c, stage)
}

// A joiner does nothing to English or Korean, but it may change an emoji or an Arabic letter.
//
// In a key, 2 matches ², and μ matches the micro sign. Tidying has dropped any joiner after ² or
// the micro sign, so one that counted after a digit or a Greek letter would split a word.
table counts_after(base: BaseKind, joiner: Char, stage: Stage) -> Bool {
  :english_or_korean      | _          | _             => false
  :digit or :greek        | _          | :spelling_key => false
  :digit or :hash_or_star | '\u{fe0f}' | _             => true  // That makes a keycap emoji.
  :digit or :hash_or_star | _          | _             => false
  :greek or :other        | _          | _             => true
}

pub fn is_joiner(c: Char) -> Bool {
  is_selector = c is '\u{180b}'..='\u{180f}' | '\u{fe00}'..='\u{fe0f}' | '\u{e0100}'..='\u{e01ef}'
  is_tag = c is '\u{e0020}'..='\u{e007f}'
  c is '\u{200c}' | '\u{200d}' or is_selector or is_tag
}

fn kind_of(base: Char) -> BaseKind {
  bare = characters.without_accents(base)
  match bare {
    '0'..='9' => :digit
    '#' | '*' => :hash_or_star
    // These two have an emoji form, unlike the rest of the next range.
    '©' | '®' => :other
    // Greek begins at U+0370. Before it come Latin letters, with their spaces, punctuation and
    // signs, which Unicode doesn't count as Latin.
    '\u{0}'..='\u{36f}' => :english_or_korean
    // Every tilde matches ~, which is in that range.
    _ if characters.is_tilde(bare) => :english_or_korean
    else => match unicode.script(bare) {
      :latin | :hangul => :english_or_korean
      :greek => :greek
      else => :other
    }
  }
}

// Judges the joiners that tidying kept by their new bases, once a spelling's characters have been
// replaced by their plain forms.
pub fn filter_for_key(take plain: Text) -> Text {
  if plain.is_ascii() { return plain }  // No joiner is ASCII, so most spellings needn't be copied.

  var kept = "", base = ' '
  for c in plain.chars {
    if not is_joiner(c) {
      kept.push_char(c)
      base = base_in_key(c) else base
    } else if counts(c, base, :spelling_key) {
      kept.push_char(c)
    }
  }

  kept
}

// Returns none for an accent, apart from the one under ᾳ, which becomes a letter when the key
// ignores case.
fn base_in_key(c: Char) -> Char? {
  if c == '\u{345}' { 'ι' } else if characters.is_accent(c) { none } else { c }
}
