import ./cross_checks { audited, verdict }
import ./fixtures { flooded, ids_of, known_key, season, six_plots, stratum_plan }
import ./helpers { expect_names, read_name, tricks }
import ./quadrat { reserves, select }

// Expects the text to be safe to print, and a reader who goes by its quotes to find just these
// drops, each with the whole of its reason.
fn expect_reads_back(given: [Text]) {
  var dropped = List<Drop>()
  for at, reason in given { dropped.push(Drop { id: "W{at}", reason }) }
  text = "{Replacement { stratum: "fen", dropped, surveyed: ["R1", "R2"] }}"
  expect not text.char_list().any(c => c.is_unsafe_to_print())

  var unquoted = "", quoted = List<List<u8>?>()
  for at, part in text.split('"').list() {
    if at % 2 == 0 { unquoted.add(part) } else { quoted.push(read_name("\"{part}\"")) }
  }

  frames = dropped.map(drop => "{drop.id} ()").join(", ")
  expect unquoted == "stratum fen: dropped {frames}, and surveyed R1, R2"
  expect quoted == given.map(reason => some(copy reason.bytes))
}

fn text_of(stratum: Str, id: Str, reserve: Str) -> Text {
  "{Replacement { stratum, dropped: [Drop { id, reason: "wet" }], surveyed: [reserve] }}"
}

fn expect_replacement_names(name: Str) {
  expect_names(text_of(name, "W1", "W2"), "stratum ", name, `: dropped W1 ("wet"), and surveyed W2`)
  expect_names(
    text_of("fen", name, "W2"),
    "stratum fen: dropped ",
    name,
    ` ("wet"), and surveyed W2`,
  )
  expect_names(
    text_of("fen", "W1", name),
    `stratum fen: dropped W1 ("wet"), and surveyed `,
    name,
    "",
  )
}

test "an audit lists only the strata that have a drop" {
  expect audited(season(), [], ["S4", "W2", "W1"]) == []
  expect audited(season(), flooded(["W1", "W4", "W2"]), ["W6", "W5", "S4"]) == [
    Replacement {
      stratum: "wetland",
      dropped: flooded(["W2", "W1", "W4"]),
      surveyed: ["W5", "W6"],
    },
  ]
}

test "a replacement's text has its drops and its reserves, in rank order" {
  drops = [Drop { id: "W4", reason: "access refused" }, Drop { id: "W1", reason: "flooded" }]
  expect verdict(six_plots(), drops, ["W2", "W5"])
    == `confirmed; stratum wetland: dropped W1 ("flooded"), W4 ("access refused"), and surveyed W5`
  expect verdict(six_plots(), flooded(["W1", "W2"]), ["W5", "W4"])
    == `confirmed; stratum wetland: dropped W2 ("flooded"), W1 ("flooded"), and surveyed W4, W5`
}

test "strata come in order of their names' bytes, and not of the numbers in them" {
  plan = stratum_plan("zone 10", ["W1", "W2", "W3", "W4", "W5", "W6"], 2, reserves: 3)
    .beside(stratum_plan("zone 2", ["S1", "S2", "S3", "S4"], 1, reserves: 1))
  expect ids_of(select(known_key, plan.plots, plan.quotas)) == ["W2", "W1", "S4"]
  expect ids_of(reserves(known_key, plan.plots, plan.quotas)) == ["W4", "W5", "W6", "S2"]
  expect verdict(plan, flooded(["S4", "W1"]), ["S2", "W2", "W4"])
    == `confirmed; stratum "zone 10": dropped W1 ("flooded"), and surveyed W4`
      + `; stratum "zone 2": dropped S4 ("flooded"), and surveyed S2`
}

test "a reason can't pass for a second drop, and is never cut off" {
  (reason, shown) = each(
    ("flooded), W2 (landslip", "flooded), W2 (landslip"),
    (`flooded"), W2 ("landslip`, `flooded\x22), W2 (\x22landslip`),
    (`flooded\`, `flooded\x5c`),
    (" Inondé\u{a0}:  \u{622}\u{628}\u{200c}", " Inondé\u{a0}:  \u{622}\u{628}\u{200c}"),
    ("wet\u{200f}", `wet\xe2\x80\x8f`),
    ("x".repeat(5000), "x".repeat(5000)),
  )

  expect verdict(six_plots(), [Drop { id: "W1", reason }], ["W2", "W4"])
    == "confirmed; stratum wetland: dropped W1 (\"{shown}\"), and surveyed W4"
}

test "whatever the reasons are, a reader gets just those back from the text" (
  start: Text,
  others: List<Text>,
) {
  for trick in tricks { expect_reads_back([start + trick] + others) }
}

test "a long reason reads back whole" {
  expect_reads_back([each("x", "é", `"`, `\`, "\u{61c}").repeat(each(1000, 1001, 70_000))])
}

test "a replacement's text writes any name as an error does" (start: Text) {
  for trick in tricks { expect_replacement_names(start + trick) }
}

test "a long name is cut, but the rest of the text isn't" {
  expect_replacement_names("x".repeat(70_000))
}

expect text_of("wet fen", "W1,W2", "é")
  == `stratum "wet fen": dropped "W1,W2" ("wet"), and surveyed "é"`
