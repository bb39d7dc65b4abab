import ./cross_checks { audited, outcome, revised, verdict }
import ./fixtures { season, six_plots }
import ./helpers { NamePiece, breaks_line, name_of, retyped }
import ./quadrat { Drop, DropError, NameKind, Plot, Quota, Replacement, check_plan }

fn reason_flaw(reason: Str) -> NameFlaw? {
  drop = Drop { id: "W1", reason }
  _ = revised(six_plots(), [drop]) catch DropError(:bad_reason(bad)) {
    expect bad.drop == drop
    return bad.flaw
  }

  none
}

// If a later version of Stet adds to its list, leave its additions out of `breaks_line`.
test "the list has every control, line break and direction override, and no other" {
  for code in 0..=0x10ffff {
    c = Char.of(u32(code)) else continue
    expect (code, is_control(c)) == (code, breaks_line(c))
  }
}

test "ordinary writing is accepted as a reason, but not as a name" {
  writing: Text = each(
    "Flooded.  No access",
    " flooded ",
    "Inondé\u{a0}: accès impossible",
    "Inondé\u{202f}; accès",
    "\u{622}\u{628}\u{200c}\u{6af}\u{631}\u{641}\u{62a}\u{6af}\u{6cc}",
  )

  dropped = [Drop { id: "W1", reason: writing }]
  expect revised(six_plots(), dropped) == ["W2", "W4"]
  expect audited(six_plots(), dropped, ["W2", "W4"])
    == [Replacement { stratum: "wetland", dropped, surveyed: ["W4"] }]

  (kind, id, stratum) = each((NameKind.plot, writing, "fen"), (NameKind.stratum, "F1", writing))
  expect check_plan([Plot { id, stratum }], [Quota { stratum, count: 1 }]) fails :bad_name(bad)
    and bad.kind == kind
    and bad.name == writing
}

test "one mark that shows is enough for a reason, and a hidden one alone isn't" {
  reason = each(".", "\u{26a0}\u{fe0f} bull")
  expect verdict(six_plots(), [Drop { id: "W1", reason }], ["W2", "W4"])
    == "confirmed; stratum wetland: dropped W1 (\"{reason}\"), and surveyed W4"
  expect outcome(six_plots(), [Drop { id: "W1", reason: "\u{fe0f}" }])
    == "the reason for dropping plot W1 has the hidden character U+FE0F"
}

test outcome {
  season(), [Drop { id: "W1", reason: "inondé, 2 m" }] => "S4 W2 W4"
  season(), [Drop { id: "W1", reason: "" }]            => "the reason for dropping plot W1 is empty"
  season(), [Drop { id: "W1", reason: "too  wet" }]    => "S4 W2 W4"
  season(), [Drop { id: "W1", reason: "wet\n" }]       => "the reason for dropping plot W1 has the hidden character U+000A"
}

test reason_flaw {
  ""                     => :empty
  "   "                  => :stray_space
  " \n"                  => :stray_space
  "\u{a0}\u{200b}"       => :hidden_character('\u{a0}')
  "Flooded.  No\naccess" => :hidden_character('\n')
  "\u{a0}wet\n"          => :hidden_character('\n')
  "wet\t"                => :hidden_character('\t')
  "wet\u{85}"            => :hidden_character('\u{85}')
  "wet\u{2028}"          => :hidden_character('\u{2028}')
  "wet\u{202e}"          => :hidden_character('\u{202e}')
  "wet\u{2066}"          => :hidden_character('\u{2066}')
}

test "a reason is refused just when there's nothing to read, or it could break its line" (
  pieces: List<NamePiece>,
) {
  reason = name_of(pieces) + each("", "\u{a0}", "\u{200f}", "\r", "\u{2069}")
  if retyped(reason).is_empty() {
    expect reason_flaw(reason) is some(flaw) and flaw == names.find_flaw(reason)
  } else if reason.char_list().any(breaks_line) {
    expect reason_flaw(reason) is some(:hidden_character(c))
      and breaks_line(c)
      and reason.char_list().has(c)
  } else {
    dropped = [Drop { id: "W1", reason }]
    expect audited(six_plots(), dropped, ["W2", "W4"]).map(each => each.dropped) == [dropped]
  }
}
