import ./helpers { expect_names, tricks }

// `ids` are the whole plot list.
fn respelled(ids: [Str], given: Str) -> Text {
  respell_report(ids.map(id => Plot { id, stratum: "fen" }), [given])[0]
}

test respelled {
  ["W1", "s4"], "w1"           => "W1"
  ["W1", "s4"], "S4"           => "s4"
  ["W1", "s4"], "W1"           => "W1"
  ["W1", "s4"], "w9"           => "w9"
  ["W1", "s4"], "w1 "          => "w1 "
  ["W1", "s4"], ""             => ""
  [], "w1"                     => "w1"
  ["W1", "w1", "W2"], "w1"     => "w1"
  ["W1", "w1", "W2"], "W1"     => "W1"
  ["W1", "w1", "W2"], "w2"     => "W2"
  ["Ab", "aB"], "ab"           => "ab"
  ["Ab", "aB", "AB"], "ab"     => "ab"
  ["ab", "aB", "AB"], "Ab"     => "Ab"
  ["Straße", "I1"], "STRASSE"  => "STRASSE"
  ["Straße", "I1"], "\u{131}1" => "\u{131}1"
  ["S1"], "\u{17f}1"           => "\u{17f}1"
}

test "only the letters A to Z are forgiven" {
  capitals = "ABCDEFGHIJKLMNOPQRSTUVWXYZ".char_list()
  smalls = "abcdefghijklmnopqrstuvwxyz".char_list()
  for a in 0..256 {
    for b in 0..256 {
      pair = (Char(u8(a)), Char(u8(b)))
      is_forgiven = any at in 0..26 {
        pair == (capitals[at], smalls[at]) or pair == (smalls[at], capitals[at])
      }

      listed = "1{pair.0}"
      given = "1{pair.1}"
      expect respelled([listed], given) == if is_forgiven { listed } else { given }
    }
  }
}

test "an unclear identifier's text names any plots, and is safe to print" (start: Text) {
  (source, verb) = each((IdSource.drop, "dropped"), (IdSource.report, "reported"))
  plain = UnclearId { source, id: "ab", first: "Ab", second: "aB" }
  but = " was {verb}, but could be "
  advice = ", so spell it as it's listed"
  for trick in tricks {
    name = start + trick
    expect_names("{UnclearId { ..plain, id: name }}", "plot ", name, "{but}Ab or aB{advice}")
    expect_names("{UnclearId { ..plain, first: name }}", "plot ab{but}", name, " or aB{advice}")
    expect_names("{UnclearId { ..plain, second: name }}", "plot ab{but}Ab or ", name, advice)
  }
}
