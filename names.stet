// The rule for a plot's identifier and a stratum's name: a printed list has to show all of it.

// Whether `c` is a control, a blank other than the space, or an invisible mark. The list is fixed,
// and mustn't follow later versions of Unicode, or an old plan could no longer be audited.
pub table is_hidden(c: Char) -> Bool {
  ' '..='~'                 => false  // The usual case comes first, for speed.
  '\u{0}'..='\u{1f}'        => true
  '\u{7f}'..='\u{a0}'       => true
  '\u{ad}'                  => true
  '\u{34f}'                 => true
  '\u{61c}'                 => true
  '\u{115f}'..='\u{1160}'   => true
  '\u{1680}'                => true
  '\u{17b4}'..='\u{17b5}'   => true
  '\u{180b}'..='\u{180f}'   => true
  '\u{2000}'..='\u{200f}'   => true
  '\u{2028}'..='\u{202f}'   => true
  '\u{205f}'..='\u{206f}'   => true
  '\u{2800}'                => true
  '\u{3000}'                => true
  '\u{3164}'                => true
  '\u{fe00}'..='\u{fe0f}'   => true
  '\u{feff}'                => true
  '\u{ffa0}'                => true
  '\u{fff0}'..='\u{fff8}'   => true
  '\u{1bca0}'..='\u{1bca3}' => true
  '\u{1d173}'..='\u{1d17a}' => true
  '\u{e0000}'..='\u{e0fff}' => true
  else                      => false
}

// Whether a plan may use this name.
pub spec fn is_good(name: Str) -> Bool {
  chars = name.chars.remaining()
  name.size > 0 and not has_stray_space(chars) and every c in chars { not is_hidden(c) }
}

// Whether a space comes first, last, or after another.
spec fn has_stray_space(chars: [Char]) -> Bool {
  any at, c in chars {
    c == ' ' and (at == 0 or at == chars.size - 1 or chars[at - 1] == ' ')
  }
}
