import ./helpers { breaks_line }

// If a later version of Stet adds to its list, leave its additions out of `breaks_line`.
test "the list has every control, line break and direction override, and no other" {
  for code in 0..=0x10ffff {
    c = Char.of(u32(code)) else continue
    expect (code, is_control(c)) == (code, breaks_line(c))
  }
}
