// The phrases that the errors' texts share. Each is a LogLine, which another takes in unquoted.

import ./names { NameFlaw }

// Says what's wrong with a name or a reason, in words that follow their subject.
pub fn describe(flaw: NameFlaw) -> LogLine {
  match flaw {
    :empty => "is empty"
    :stray_space => "has a stray space"
    :hidden_character(c) => "has the hidden character U+{Int(c).hex(4).upper_ascii()}"
  }
}

// Says the same where the subject is the plot or the stratum, and not its name.
pub fn describe_in_name(flaw: NameFlaw) -> LogLine {
  if flaw is :empty { "has an empty name" } else { "{describe(flaw)} in its name" }
}

// Ends an error about an identifier that names no plot. On a screen, a bad one can look just like a
// plot's, so this says why it isn't.
pub fn note_on(id: Str) -> LogLine {
  if names.find_flaw(id) is some(flaw) { ": its identifier {describe(flaw)}" } else { "" }
}

// Stands in for `with_noun`, whose two words a LogLine would put in quotes.
pub fn counted(count: Size, noun: Str) -> LogLine {
  if count == 1 { "1 {noun}" } else { "{count} {noun}s" }
}
