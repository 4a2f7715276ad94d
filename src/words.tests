test "differences in typing don't make a new word" {
  expect Word(
    each("Ice Cream", " ice \u{a0}cream\n", "ice\u{200b} cre\u{ad}am\u{feff}"),
    "아이스크림 ",
  ) == Word("ice cream", "아이스크림")
  expect Word("o’clock", "시") == Word("o'clock", "시")
  expect Word("pear", "\u{1107}\u{1162}") == Word("pear", "배")
}

test "different meanings of one spelling are different words" {
  expect Word("bank", "은행") != Word("bank", each("둑", "은행(금융)", "은 행"))
  expect Word("turkey", "turkey") != Word("Turkey", "Turkey")
}

test "different spellings of one meaning are different words" {
  expect Word("resume", "이력서") != Word(each("résumé", "CV"), "이력서")
}
