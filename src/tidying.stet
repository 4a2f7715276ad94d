// Removes from text the differences that a reader can't see.
import unicode
import unicode/forms
import ./characters
import ./joiners

// Drops extra spaces and the invisible characters that come along when text is pasted, and stores
// each accent and Hangul syllable in one way. The only invisible characters left are the joiners
// that count. Tidying again changes nothing, so a word that's written out reads back the same.
pub fn tidy(text: Str) -> Text {
  claim utf8_chars(result) == forms.normalize_spec(:nfc, as_seen(text.chars.remaining()))

  kept = remove_unseen(text)
  proof forms.form_matches_spec(:nfc, kept)
  unicode.nfc(kept)
}

fn remove_unseen(text: Str) -> Text {
  claim utf8_chars(result) == as_seen(text.chars.remaining())

  var kept = "", base = ' ', is_after_gap = true
  spec var done: [Char] = []
  for c in text.chars {
    invariant done + _rest.chars.remaining() == text.chars.remaining()
    invariant utf8_chars(kept) == as_seen(done)
    invariant base == last_base(done) and is_after_gap == ends_in_gap(done)

    spec done = done + [c]
    if characters.is_gap(c) {
      base = ' '
      is_after_gap = true
    } else if not characters.is_invisible(c) {
      if is_after_gap and not kept.is_empty() { kept.push_char(' ') }
      kept.push_char(c)
      if not characters.is_accent(c) { base = c }
      is_after_gap = false
    } else if joiners.counts(c, base, :tidy_text) {
      kept.push_char(c)
    }
  }

  kept
}

// The code points of the visible characters and of the joiners that count, with one space
// wherever there's a gap between two.
pub spec fn as_seen(chars: [Char]) -> [Int] {
  // No visible character is lost, added or moved.
  claim result.filter(code => code != ' ' and not unicode.is_default_ignorable_spec(code))
    == chars.filter(c => is_visible(c)).map(c => Int(c))

  last = chars.last() else return []
  earlier = chars[..chars.size - 1]
  seen = as_seen(earlier)
  if not is_visible(last) {
    is_kept = joiners.counts(last, last_base(earlier), :tidy_text)
    return if is_kept { seen + [Int(last)] } else { seen }
  }

  if seen.size > 0 and ends_in_gap(earlier) {
    seen + [' '] + [Int(last)]
  } else {
    seen + [Int(last)]
  }
}

// This goes by Unicode's tables, apart from U+FFFC, and doesn't share the code's idea of what's
// invisible.
spec fn is_visible(c: Char) -> Bool {
  is_control = Int(c) < 0x20 or 0x7f <= Int(c) < 0xa0
  not characters.is_gap(c)
    and not is_control
    and not unicode.is_default_ignorable_spec(Int(c))
    and c != '\u{fffc}'
}

// Nothing is visible after the last gap, or at all.
spec fn ends_in_gap(chars: [Char]) -> Bool {
  last = chars.last() else return true
  characters.is_gap(last) or not is_visible(last) and ends_in_gap(chars[..chars.size - 1])
}

// The last visible character that isn't an accent, or a space if there's none or a gap follows it.
spec fn last_base(chars: [Char]) -> Char {
  last = chars.last() else return ' '
  if characters.is_gap(last) { return ' ' }
  if is_visible(last) and not characters.is_accent(last) {
    last
  } else {
    last_base(chars[..chars.size - 1])
  }
}
