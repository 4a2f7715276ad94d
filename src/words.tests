import ./tidying { tidy }

test "differences in typing don't make a new word" {
  expect Word(
    each("Ice Cream", " ice \u{a0}cream\n", "ice\u{200b} cre\u{ad}am\u{feff}"),
    "아이스크림 ",
  ) == Word("ice cream", "아이스크림")
  expect Word("o’clock", "시") == Word("o'clock", "시")
  expect Word("pear", "\u{1107}\u{1162}") == Word("pear", "배")
}

test "direction marks and word joiners that come with pasted text don't make a new word" {
  mark = each("\u{200e}", "\u{200f}", "\u{61c}", "\u{202a}", "\u{202e}", "\u{2060}", "\u{2069}")
  expect Word("{mark}bank", "은행 {mark}") == Word("bank", "은행")
}

// Every character that Unicode says isn't shown, the braille cell with no dots, and what's left
// where a picture was pasted.
fn unseen_chars() -> List<Char> {
  var unseen: List<Char> = ['\u{2800}', '\u{fffc}']
  for code in 0..=0x10ffff {
    c = Char.of(u32(code)) else continue
    if unicode.is_default_ignorable(c) or unicode.category(c) is :control { unseen.push(c) }
  }

  unseen
}

test "nothing that can't be seen splits an English or Korean word, or passes for text" {
  plain = Word("ice cream", "얼음 과자(간식)")
  for c in unseen_chars() {
    expect Word("{c}ice{c} {c}cream{c}{c}", "{c}얼음{c} {c}과자(간식){c}") == plain
    expect tidy("{c} {c}{c}").is_empty()

    // Inside a word, a space, a Hangul filler or an empty braille cell is a gap, and any other is
    // nothing.
    gap = if c.is_space() or unicode.script(c) is :hangul | :braille { " " } else { "" }
    expect tidy("café{c}s") == "café{gap}s"
    expect tidy("은{c}행") == "은{gap}행"
  }
}

test "the shape of an apostrophe counts only in the meaning" {
  apostrophe = each("‘", "’", "ʼ", "`", "´", "\u{ff40}", "\u{1ffd}")
  expect Word("{apostrophe}cause", "왜냐하면") == Word("'cause", "왜냐하면")
  expect Word("mark", apostrophe) != Word("mark", "'")
}

test "every other form of a keyboard's characters, and every dash, spells the same word" {
  for code in 0x80..=0x10ffff {
    c = Char.of(u32(code)) else continue
    plain: Text = if unicode.category(c) is :dash_punctuation { "-" } else { unicode.nfkc("{c}") }

    // Unicode calls the wave dash a dash, but it's typed for a tilde.
    if not plain.is_ascii() or c == '〜' { continue }
    expect Word("x{c}ray", "뜻") == Word("x{plain}ray", "뜻")
  }
}

const tildes = ['~', '\u{ff5e}', '\u{223c}', '\u{301c}']

test "the four tildes match in a spelling and a meaning, whatever is pasted after them" {
  for tilde in tildes {
    for c in unseen_chars() {
      expect Word("look {tilde}{c} up", "{tilde}{c} 보다") == Word("look ~ up", "~ 보다")
    }

    expect Word("x{tilde}ray", "뜻") != Word("x-ray", "뜻")
  }
}

test "no other character is taken for a tilde in a meaning" {
  for code in 0..=0x10ffff {
    c = Char.of(u32(code)) else continue
    expect (Word("a", "{c}").meaning == "~") == tildes.has(c)
  }
}

test "the form of a character counts in a meaning" {
  expect Word("square", "x²") != Word("square", "x2")
}

test "different meanings of one spelling are different words" {
  expect Word("bank", "은행") != Word("bank", each("둑", "은행(금융)", "은 행"))
  expect Word("turkey", "turkey") != Word("Turkey", "Turkey")
}

test "different spellings of one meaning are different words" {
  expect Word("resume", "이력서")
    != Word(each("résumé", "CV", "re-sume", "re sume", "resume.", "resume2"), "이력서")
}
