import ./tidying { tidy }
import ./words { Word }

test "a joiner counts where it changes the look of an emoji or a letter" {
  expect Word("cook", "👨\u{200d}🍳") != Word("cook", "👨🍳")
  expect Word("love", "❤\u{fe0f}") != Word("love", "❤")
  expect Word("👩\u{200d}🏫", "교사") != Word("👩🏫", "교사")
  expect Word("❤\u{fe0f}", "사랑") != Word("❤", "사랑")
  expect Word("one", "1\u{fe0f}\u{20e3}") != Word("one", "1\u{20e3}")
  expect Word("mark", "™\u{fe0f}") != Word("mark", "™")

  text = each(
    "❤\u{fe0f}\u{200d}🔥",
    "1\u{fe0f}\u{20e3}",
    "©\u{fe0f}",
    "🏴\u{e0067}\u{e0062}\u{e0077}\u{e006c}\u{e0073}\u{e007f}",
    "葛\u{e0100}",
    "\u{645}\u{6cc}\u{200c}\u{631}\u{648}\u{645}",
    "\u{915}\u{94d}\u{200d}\u{937}",
  )

  expect tidy(text) == text
}

test "a joiner counts after a digit or a Greek letter in a meaning, but not in a spelling" {
  (joined, bare) = each(("1\u{fe0f}\u{20e3}", "1\u{20e3}"), ("μ\u{200d}m", "μm"))
  expect Word("a", joined) != Word("a", bare)
  expect Word(joined, "뜻") == Word(bare, "뜻")
  expect Word("μ\u{200d}m", "미크론") == Word("\u{b5}m", "미크론")
}

test "a joiner goes by the character before it without its accents" {
  expect Word("short i", "\u{439}\u{200d}") == Word("short i", "\u{438}\u{306}\u{200d}")
  expect Word("short i", "\u{439}\u{200d}") != Word("short i", "\u{439}")
  expect Word("unequal", "\u{2260}\u{fe0f}") == Word("unequal", "\u{2260}")
}

const some_joiners = ['\u{200c}', '\u{200d}', '\u{fe0e}', '\u{fe0f}', '\u{e0067}']

// The text is compared with the forms of it that Unicode has, and with its own key, which stands
// for everything else that it matches.
fn expect_joiners_split_nothing(text: Str) {
  word = Word(text, text)
  expect tidy(tidy(text)) == tidy(text)
  expect Word(unicode.nfd(text), unicode.nfd(text)) == word
  expect Word(unicode.nfc(text), unicode.nfc(text)) == word

  forms: List<Text> = [unicode.nfd(text), unicode.nfc(text), word.spelling_key, word.meaning]
  for other in Set.of(forms) {
    if other == text { continue }
    for joiner in some_joiners {
      (one, two) = ("{text}{joiner}", "{other}{joiner}")
      if Word(other, "뜻") == Word(text, "뜻") { expect Word(one, "뜻") == Word(two, "뜻") }
      if Word("a", other) == Word("a", text) { expect Word("a", one) == Word("a", two) }
    }
  }
}

fn has_other_form(c: Char) -> Bool {
  unicode.nfkd("{c}") != "{c}"
    or unicode.fold_full("{c}") != "{c}"
    or unicode.category(c) is :dash_punctuation
    or c is '‘' | '’' | 'ʼ' | '`' | '∼'
}

test "every character still matches its other forms with a joiner after both" {
  set_time_limit(120s)
  for code in 0..=0x2ffff {
    c = Char.of(u32(code)) else continue
    if not has_other_form(c) or c.is_space() or unicode.is_default_ignorable(c) { continue }
    for before in ["a", "猫"] { expect_joiners_split_nothing("{before}{c}") }
  }
}

// Characters that are stored or matched in more than one way, accents whose order can change, and
// what may come between them.
const tricky_chars =
  "aｃⓔ²1µΜȺ’–～≠=∼ởйᾳ한\u{1112}\u{1161}ﾊ\u{ff9e}猫❤™\u{212a}\u{301}\u{323}\u{338}\u{345}\u{483}"
    + "\u{1dca}\u{302e}\u{94d}\u{20e3}\u{200b}\u{34f}\u{200d}\u{fe0f}"

fn tricky_text(picks: [u8]) -> Text {
  chars = tricky_chars.char_list()
  picks.map(pick => "{chars[Int(pick) % chars.size]}").join("")
}

test "any text still matches its other forms with a joiner after both" (picks: List<u8>) {
  expect_joiners_split_nothing("x" + tricky_text(picks))
}

test "any run of three tricky characters still matches its other forms with a joiner after both" {
  set_time_limit(120s)
  count = u8(tricky_chars.char_count())
  for first in 0..count {
    for second in 0..count {
      for third in 0..count {
        expect_joiners_split_nothing("x" + tricky_text([first, second, third]))
      }
    }
  }
}

test "a joiner after any form of an English letter, a dash or an apostrophe spells the same word" {
  for code in 0..=0x1ffff {
    c = Char.of(u32(code)) else continue
    if not has_other_form(c) { continue }
    plain = Word("x{c}", "뜻")
    is_plain = unicode.nfd(plain.spelling_key).chars
      .all(part => part is 'a'..='z' | '-' | '\'' | '\u{300}'..='\u{36f}')
    if not is_plain { continue }
    for joiner in some_joiners { expect Word("x{c}{joiner}", "뜻") == plain }
  }
}

test "a half-width mark matches its other form with a joiner between it and another accent" {
  expect Word("∼\u{ff9e}\u{fe0f}\u{338}", "뜻") == Word("∼\u{3099}\u{fe0f}\u{338}", "뜻")
}
