import ./helpers { expect_names, read_name, tricks }

// Expects the text to be safe to print, and a reader who goes by its quotes to find just these
// drops, each with the whole of its reason.
fn expect_reads_back(reasons: [Text]) {
  var dropped = List<Drop>()
  for at, reason in reasons { dropped.push(Drop { id: "W{at}", reason }) }
  text = "{Replacement { stratum: "fen", dropped, surveyed: ["R1", "R2"] }}"
  expect not text.char_list().any(c => c.is_unsafe_to_print())

  var unquoted = "", quoted = List<List<u8>?>()
  for at, part in text.split('"').list() {
    if at % 2 == 0 { unquoted.add(part) } else { quoted.push(read_name("\"{part}\"")) }
  }

  frames = dropped.map(drop => "{drop.id} ()").join(", ")
  expect unquoted == "stratum fen: dropped {frames}, and surveyed R1, R2"
  expect quoted == reasons.map(reason => some(copy reason.bytes))
}

test "whatever the reasons are, a reader gets just those back from the text" (
  start: Text,
  others: List<Text>,
) {
  for trick in tricks { expect_reads_back([start + trick] + others) }
}

test "a long reason reads back whole" {
  expect_reads_back([each("x", "é", `"`, `\`, "\u{61c}").repeat(each(1000, 1001, 70_000))])
}

fn text_of(stratum: Str, id: Str, reserve: Str) -> Text {
  "{Replacement { stratum, dropped: [Drop { id, reason: "wet" }], surveyed: [reserve] }}"
}

fn expect_replacement_names(name: Str) {
  expect_names(text_of(name, "W1", "W2"), "stratum ", name, `: dropped W1 ("wet"), and surveyed W2`)
  expect_names(
    text_of("fen", name, "W2"),
    "stratum fen: dropped ",
    name,
    ` ("wet"), and surveyed W2`,
  )
  expect_names(
    text_of("fen", "W1", name),
    `stratum fen: dropped W1 ("wet"), and surveyed `,
    name,
    "",
  )
}

test "a replacement's text writes any name as an error does" (start: Text) {
  for trick in tricks { expect_replacement_names(start + trick) }
}

test "a long name is cut, but the rest of the text isn't" {
  expect_replacement_names("x".repeat(70_000))
}

expect text_of("wet fen", "W1,W2", "é")
  == `stratum "wet fen": dropped "W1,W2" ("wet"), and surveyed "é"`
