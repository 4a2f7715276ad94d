import ./words { Word }

const header = "word,meaning,to_word,to_meaning\n"

fn refusal(sheet: [u8]) -> Text {
  _ = parse(sheet) catch e { return e.message }
  "accepted"
}

fn expect_only_join(sheet: Str, word: Word, target: Word) {
  expect parse(sheet).ends == Map.of_pairs([(word, target)])
}

test "reads a sheet as a spreadsheet saves it" {
  expect_only_join(
    "\u{feff},,\r\nTo_Meaning, TO_WORD ,note,Meaning,Word,note\r\n,,,,,\r\n"
      + "색,color,x,색깔,colour,y\r\n,,,둑,bank,\r\n",
    Word("colour", "색깔"),
    Word("color", "색"),
  )
}

test "a blank to_word or to_meaning stands for the row's own" {
  blank = each("", " ", "\u{200b}", "\u{3164}")
  expect_only_join(header + "bank,제방,{blank},둑", Word("bank", "제방"), Word("bank", "둑"))
  expect_only_join(header + "colour,색,color,{blank}", Word("colour", "색"), Word("color", "색"))
}

test "words match in a sheet as they do in decks" {
  expect parse(header + "Don’t  go,～가지 마,don't go,~가지\u{a0}마\u{200b}").ends.is_empty()
}

test "the mark for a spreadsheet is optional, and isn't part of the text" {
  mark = each("", "'", " \u{200b}'")
  text = each("1월", "007", "-able", "=1+1", "TRUE")
  marked = mark + text
  expect_only_join(header + "{marked},{marked},a,뜻", Word(text, text), Word("a", "뜻"))
  expect_only_join(header + "a,뜻,{marked},{marked}", Word("a", "뜻"), Word(text, text))
  expect parse(header + "a,뜻,{marked},").spelling_of(Word(text, "뜻")) == text
}

test "an apostrophe that isn't a mark is kept" {
  expect_only_join(header + "'tis,뜻,tis,", Word("'tis", "뜻"), Word("tis", "뜻"))
  expect_only_join(header + "''90s,뜻,'90s,", Word("'90s", "뜻"), Word("90s", "뜻"))

  // A plain whole number is never marked.
  expect_only_join(header + "'12,뜻,12,", Word("'12", "뜻"), Word("12", "뜻"))
}

test "a sheet may have no rows" { expect parse(header).ends.is_empty() }

test "a sheet is refused for wrong columns, bad CSV or another encoding" {
  expect refusal("word,meaning,to_word\n") == "the first row lacks these columns: to_meaning"
  expect refusal("To_Word," + header) == "line 1: two columns have the same name"
  expect refusal(header + "a,뜻,b")
    == "line 2: a row has a different number of cells than the header"
  expect refusal(header + "a,뜻,b,\"말") == "line 2: a quote isn't closed"
  expect refusal(concat([header, "pear,", [0xb9, 0xe8], ",,"]))
    == "it isn't UTF-8; in Excel, save it as \"CSV UTF-8\""
}

test "a blank word or meaning is refused, even in a row that joins nothing" {
  target = each(",", "b,말")
  expect refusal(header + "\u{200b},뜻,{target}") == "line 2: word can't be blank"
  expect refusal(header + "\na, ,{target}") == "line 3: meaning can't be blank"
}

test "any cell of several lines in a sheet is refused" {
  problem = "a cell has several lines; remove the line break, or look for a stray \""
  cell = "\"x{each("\n", "\r\n", "\r")}y\""
  var row: List<Text> = ["a", "뜻", "b", "말", "note"]
  row[each(0..5)] = cell
  expect refusal("{header.trim()},note\n{row.join(",")}") == "line 2: {problem}"
  expect refusal("{header.trim()},{cell}\n") == "line 1: {problem}"
}

test "two targets and a loop are refused with a line" {
  expect refusal(header + "bank,제방,,둑\n\nBank,제방,,은행")
    == "line 4: line 2 sends the same word to a different target"
  expect refusal(header + "bank,제방,,둑\ngrey,회색,gray,\ngray,회색,Grey,")
    == "line 3: this join is part of a loop"
}

test "a damaged sheet is read or refused, without a panic" (position: u16, new_byte: u8?) {
  var sheet = concat([header, "'-able,\"a, \"\"b\"\"\",,'1월\r\ngrey,회색,gray,"])
  index = Int(position) % sheet.size
  if new_byte is some(byte) { sheet[index] = byte } else { sheet.truncate(index) }
  expect not refusal(sheet).is_empty()
}
