import unicode

// The list is the controls, the whitespace and the default ignorable characters of Unicode 17, and
// the blank Braille pattern. If a later version adds to those, leave its additions out of this
// test.
test "the list has every character that Unicode doesn't show, and no other" {
  for code in 0..=0x10ffff {
    c = Char.of(u32(code)) else continue
    is_unseen = unicode.category(c) == :control
      or (c.is_space() and c != ' ')
      or unicode.is_default_ignorable(c)
      or c == '\u{2800}'
    expect (code, is_hidden(c)) == (code, is_unseen)
  }
}
