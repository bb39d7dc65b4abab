// The rule for a plot's identifier and a stratum's name: a printed list has to show all of it.

// What's wrong with a name, or with a drop's reason, which has its own rule in reasons.stet.
pub type NameFlaw = empty | stray_space | hidden_character(Char)

// Whether `c` is a control, a blank other than the space, or an invisible mark. The list is fixed,
// and mustn't follow later versions of Unicode, or an old plan could no longer be audited.
pub table is_hidden(c: Char) -> Bool {
  ' '..='~'                 => false  // The usual case comes first, for speed.
  '\u{0}'..='\u{1f}'        => true
  '\u{7f}'..='\u{a0}'       => true
  '\u{ad}'                  => true
  '\u{34f}'                 => true
  '\u{61c}'                 => true
  '\u{115f}'..='\u{1160}'   => true
  '\u{1680}'                => true
  '\u{17b4}'..='\u{17b5}'   => true
  '\u{180b}'..='\u{180f}'   => true
  '\u{2000}'..='\u{200f}'   => true
  '\u{2028}'..='\u{202f}'   => true
  '\u{205f}'..='\u{206f}'   => true
  '\u{2800}'                => true
  '\u{3000}'                => true
  '\u{3164}'                => true
  '\u{fe00}'..='\u{fe0f}'   => true
  '\u{feff}'                => true
  '\u{ffa0}'                => true
  '\u{fff0}'..='\u{fff8}'   => true
  '\u{1bca0}'..='\u{1bca3}' => true
  '\u{1d173}'..='\u{1d17a}' => true
  '\u{e0000}'..='\u{e0fff}' => true
  else                      => false
}

// Whether a plan may use this name.
pub spec fn is_good(name: Str) -> Bool {
  chars = name.chars.remaining()
  name.size > 0 and not has_stray_space(chars) and every c in chars { not is_hidden(c) }
}

// Whether the name really has this flaw.
pub spec fn has_flaw(name: Str, flaw: NameFlaw) -> Bool {
  chars = name.chars.remaining()
  match flaw {
    :empty => name.size == 0
    :stray_space => has_stray_space(chars)
    :hidden_character(c) => is_hidden(c) and chars.has(c)
  }
}

// Whether a space comes first, last, or after another.
spec fn has_stray_space(chars: [Char]) -> Bool {
  any at, c in chars {
    c == ' ' and (at == 0 or at == chars.size - 1 or chars[at - 1] == ' ')
  }
}

// Returns one of the name's flaws, or none if it's good.
pub fn find_flaw(name: Str) -> NameFlaw? {
  claim (result is none) == is_good(name)
  claim if result is some(flaw) { has_flaw(name, flaw) }

  if name.is_empty() { return :empty }

  spec chars = name.chars.remaining()
  spec var done = 0

  // A space at the start is stray, just as one after another space is.
  var previous: Char = ' '
  for c in name.chars {
    invariant 0 <= done <= chars.size and _rest.chars.remaining() == chars[done..]
    invariant previous == if done == 0 { ' ' } else { chars[done - 1] }
    invariant every i in 0..done { not is_hidden(chars[i]) }
    invariant every i in 0..done {
      if chars[i] == ' ' { i > 0 and chars[i - 1] != ' ' }
    }

    if c == ' ' and previous == ' ' { return :stray_space }
    if is_hidden(c) { return :hidden_character(c) }
    previous = c
    spec done += 1
  }

  if previous == ' ' { :stray_space } else { none }
}
