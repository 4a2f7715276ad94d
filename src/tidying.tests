test "tidy text is the same after a second tidying, whatever comes before a joiner" {
  for code in 0..=0x1ffff {
    c = Char.of(u32(code)) else continue
    for text in ["a{c}", "a{c}\u{200d}"] {
      once = tidy(text)
      expect tidy(once) == once
    }
  }
}
