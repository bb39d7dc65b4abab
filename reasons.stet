// The rule for a drop's reason. It's ordinary writing that's only read, and never ranked or
// compared, so it just has to say something, and stay on its own line.

import ./names { NameFlaw }

// Whether `c` is a control, a line break or a direction override. The list is fixed, and mustn't
// follow later versions of Unicode, or an old audit's verdict could change.
table is_control(c: Char) -> Bool {
  '\u{0}'..='\u{1f}'      => true
  '\u{7f}'..='\u{9f}'     => true
  '\u{2028}'..='\u{202e}' => true
  '\u{2066}'..='\u{2069}' => true
  else                    => false
}

// Whether a drop may give this reason.
pub spec fn is_good(reason: Str) -> Bool {
  has_something_to_read(reason) and every c in reason.chars.remaining() { not is_control(c) }
}

// Whether the reason really is bad in this way. One with nothing to read has a name's flaw.
pub spec fn has_flaw(reason: Str, flaw: NameFlaw) -> Bool {
  if has_something_to_read(reason) {
    flaw is :hidden_character(c) and is_control(c) and reason.chars.remaining().has(c)
  } else {
    names.has_flaw(reason, flaw)
  }
}

spec fn has_something_to_read(reason: Str) -> Bool {
  any c in reason.chars.remaining() { c != ' ' and not names.is_hidden(c) }
}

// Returns why the reason is bad, or none if it's good.
pub fn find_flaw(reason: Str) -> NameFlaw? {
  claim (result is none) == is_good(reason)
  claim if result is some(flaw) { has_flaw(reason, flaw) }

  if reason.chars.all(c => c == ' ' or names.is_hidden(c)) { return names.find_flaw(reason) }

  spec chars = reason.chars.remaining()
  spec var done = 0
  for c in reason.chars {
    invariant 0 <= done <= chars.size and _rest.chars.remaining() == chars[done..]
    invariant every i in 0..done { not is_control(chars[i]) }

    if is_control(c) { return :hidden_character(c) }
    spec done += 1
  }

  none
}
