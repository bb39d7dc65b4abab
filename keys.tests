// The digest is from Python's hashlib.
test "a commitment is the SHA-256 of the key's bytes" {
  key = SurveyKey.from_hex("000102030405060708090A0B0C0D0E0F") else panic("that's a key")
  expect key.reveal_hex() == "000102030405060708090a0b0c0d0e0f"
  expect "{key.commitment()}" == "be45cb2605bf36bebde684841a28f0fd43c69850a3dce5fedba69928ee3a8991"
}

test "a key and its commitment read back from their text" (key: SurveyKey) {
  expect SurveyKey.from_hex(key.reveal_hex()) == key
  expect Commitment.from_hex("{key.commitment()}") == key.commitment()
}

test "a key or a commitment of the wrong size is refused" {
  size = each(0..70)
  expect (SurveyKey.from_bytes(List.filled(size, u8(7))) is not none) == (size == 16)
  expect (SurveyKey.from_hex("a".repeat(size)) is not none) == (size == 32)
  expect (Commitment.from_hex("a".repeat(size)) is not none) == (size == 64)
}

expect SurveyKey.from_hex("g".repeat(32)) is none
expect Commitment.from_hex("g".repeat(64)) is none

// Tries `extra` both beside the full count of digits, and in place of some of them.
test "nothing may come before, between or after the digits" {
  extra = each("0x", "0X", "#", "+", "-", ":", "_", " ", "\n", "\r\n", "\u{0}", "\u{feff}", "é")
  digits = "a".repeat(each(32, 64))
  kept = digits[each(0, extra.size)..]
  at = each(0, 8, kept.size)
  text = "{kept[..at]}{extra}{kept[at..]}"
  expect SurveyKey.from_hex(text) is none
  expect Commitment.from_hex(text) is none
}

test "a commitment reads the same in either case" (commitment: Commitment) {
  expect Commitment.from_hex("{commitment}".upper_ascii()) == commitment
}
