import codec
import unicode

// Each of these could rewrite a reviewer's screen, or pass for the message's own words.
pub const tricks: List<Text> = [
  "",
  "\n",
  "\r",
  "\u{8}",
  "\u{1b}[2K",
  "\u{7f}",
  "\u{9b}2K",
  "\u{2028}",
  "\u{202e}",
  " is fine, but W2",
  `" is fine, but "W2`,
  `\x22`,
]

// Expects `message` to be safe to print, and to give `name` as one word or one quotation between
// `before` and `after`.
pub fn expect_names(message: Str, before: Str, name: Str, after: Str) {
  expect not message.char_list().any(c => c.is_unsafe_to_print())
  expect message.starts_with(before) and message.ends_with(after)
  expected = if name.size > 1000 { concat([name.bytes[..1000], "..."]) } else { copy name.bytes }
  expect read_name(message[before.size..message.size - after.size]) == expected
}

// Reads a bare word, or a quotation in which `\xhh` stands for a byte.
pub fn read_name(shown: Str) -> List<u8>? {
  if not shown.has('"') {
    return if shown.words().list() == [shown] { copy shown.bytes } else { none }
  }

  ["", quoted, ""] = shown.split('"').list() else return none
  parts = quoted.split_text(`\x`)
  var name = copy parts[0].bytes
  for part in parts[1..] {
    name.extend(try codec.from_hex(try part.slice(0, 2)))
    name.extend(part[2..])
  }

  name
}

// What someone would type in after reading `name` in a printed list. This goes by Unicode's tables,
// and uses none of the package's code.
pub fn retyped(name: Str) -> Text {
  var seen = ""
  for c in name.chars {
    if c.is_space() or c == '\u{2800}' {
      seen.push(' ')
    } else if unicode.category(c) != :control and not unicode.is_default_ignorable(c) {
      seen.push_char(c)
    }
  }

  seen.words().list().join(" ")
}

// Whether a reader of a printed list would see that `name` is there, and get it exactly right.
pub fn survives_printing(name: Str) -> Bool { not name.is_empty() and retyped(name) == name }

// Whether `c` is a control, a line break or a direction override, by Stet's own list. That also has
// the three direction marks, which are ordinary writing, and some private code points.
pub fn breaks_line(c: Char) -> Bool {
  c.is_unsafe_to_print()
    and c is not '\u{61c}' | '\u{200e}' | '\u{200f}' | '\u{10fe80}'..='\u{10feff}'
}

// What a reader has to be told of `name`, which is the first thing in it that printing would lose.
pub fn what_is_unseen(name: Str) -> Text? {
  if survives_printing(name) { return none }
  if name.is_empty() { return "is empty" }

  chars = name.char_list()
  for at, c in chars {
    if c == ' ' and (at == 0 or chars[at - 1] == ' ') { break }
    if c != ' ' and not survives_printing("{c}") {
      return "has the hidden character U+{Int(c).hex(4).upper_ascii()}"
    }
  }

  "has a stray space"
}

// How an error has to end, if it's about an identifier that names no plot.
pub fn note_on(id: Str) -> Text {
  if what_is_unseen(id) is some(unseen) { ": its identifier {unseen}" } else { "" }
}

// With so few pieces, spaces often meet each other and the ends of the name.
pub type NamePiece = letter | space | other(Char)

pub fn name_of(pieces: [NamePiece]) -> Text {
  var name = ""
  for piece in pieces {
    name.push_char(match piece {
      :letter => 'x'
      :space => ' '
      :other(c) => c
    })
  }

  name
}
