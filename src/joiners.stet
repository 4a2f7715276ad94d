// Decides which invisible characters count when words are matched.
import unicode
import ./characters

// A joiner that tidying kept is judged again, by the plain form that it now follows.
pub fn drop_idle_joiners(plain: Str) -> Text {
  var kept = "", base = ' '
  for c in plain.chars {
    if not characters.is_invisible(c) {
      kept.push_char(c)
      if not characters.is_accent(c) or c == iota_below { base = c }
    } else if changes_spelling(c, base) {
      kept.push_char(c)
    }
  }

  kept
}

// This accent becomes the letter ι when case is ignored.
const iota_below = '\u{345}'

// A joiner can't count after a digit or a Greek letter, since some of those match a form, such as ²
// or the micro sign, after which tidying drops it.
fn changes_spelling(c: Char, base: Char) -> Bool {
  changes_look(c, base) and not base.is_digit() and unicode.script(base) is not :greek
}

// Leaves out the invisible characters that tidying keeps, such as a selector after #.
pub fn without_joiners(tidy_text: Str) -> Text {
  var visible = ""
  for c in tidy_text.chars {
    if not characters.is_invisible(c) { visible.push_char(c) }
  }

  visible
}

// A joiner, a variation selector or a flag's tag changes how an emoji looks, or a letter in a
// script such as Arabic. It does nothing to English, Korean or a tilde. The base is the character
// that it follows. Accents have no say, since they can be stored in several ways and orders.
pub fn changes_look(c: Char, base: Char) -> Bool {
  is_modifier = match c {
    '\u{200c}' | '\u{200d}' | '\u{180b}'..='\u{180f}' | '\u{fe00}'..='\u{fe0f}' => true
    '\u{e0020}'..='\u{e007f}' | '\u{e0100}'..='\u{e01ef}' => true
    else => false
  }

  if not is_modifier { return false }
  bare = characters.without_accents(base)
  match bare {
    '0'..='9' | '#' | '*' => c == '\u{fe0f}'  // That makes the emoji of a key.
    '©' | '®' => true
    '\u{0}'..='\u{36f}' => false
    else => unicode.script(bare) is not :latin | :hangul and not characters.is_tilde(bare)
  }
}
