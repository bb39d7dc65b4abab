// The secret key that decides a survey, and the commitment that's published in its place.

import codec
import sha256

// It has no text form but `reveal_hex`, so that it isn't printed by accident before the survey
// ends.
pub type SurveyKey { internal bytes: [u8; 16] }

// The SHA-256 of a key's 16 bytes. It prints as 64 hex digits.
pub data Commitment { digest: [u8; 32] }

// Returns none unless there are exactly 16 bytes. They have to be unpredictable, as those from
// `Random.bytes(16)` are, or the key could be guessed from its commitment.
pub fn SurveyKey.from_bytes(bytes: [u8]) -> SurveyKey? {
  claim (result is not none) == (bytes.size == 16)
  claim if result is some(key) { key.bytes[..] == bytes }

  if bytes.size != 16 { return none }
  var key = SurveyKey { bytes: [0; 16] }
  key.bytes[..].copy_from(bytes)
  key
}

// Reads what `reveal_hex` wrote. Returns none unless it's 32 hex digits, in either case.
pub fn SurveyKey.from_hex(text: Str) -> SurveyKey? {
  claim (result is not none) == is_hex_digits(text, 32)
  claim if result is some(key) { spells(text, key.bytes) }

  SurveyKey.from_bytes(try codec.from_hex(text))
}

// Returns the key as 32 hex digits, to keep during the survey and to publish after it.
pub fn SurveyKey.reveal_hex(self) -> Text {
  claim spells(result, @bytes) and is_lowercase(result)

  codec.hex(@bytes)
}

// Returns what the team publishes before the season. It isn't made with SipHash, since a team could
// find two keys that share a 64-bit hash, and later reveal the one that suits it.
pub fn SurveyKey.commitment(self) -> Commitment { Commitment { digest: sha256.sha256(@bytes) } }

// Reads a printed commitment. Returns none unless it's 64 hex digits, in either case.
pub fn Commitment.from_hex(text: Str) -> Commitment? {
  claim (result is not none) == is_hex_digits(text, 64)
  claim if result is some(commitment) { spells(text, commitment.digest) }

  bytes = try codec.from_hex(text)
  if bytes.size != 32 { return none }
  var commitment = Commitment { digest: [0; 32] }
  commitment.digest[..].copy_from(bytes)
  commitment
}

pub Commitment is Shown {
  fn text(self) -> Text {
    claim spells(result, @digest) and is_lowercase(result)

    codec.hex(@digest)
  }
}

// Whether `text` is `count` hex digits, with nothing before, between or after them.
spec fn is_hex_digits(text: [u8], count: Int) -> Bool {
  text.size == count and every c in text { c is '0'..='9' | 'a'..='f' | 'A'..='F' }
}

spec fn is_lowercase(text: [u8]) -> Bool {
  every c in text { c is not 'A'..='Z' }
}

// Whether `text` has two hex digits for each of the bytes, with the high one first.
spec fn spells(text: [u8], bytes: [u8]) -> Bool {
  is_hex_digits(text, 2 * bytes.size) and every at, byte in bytes {
    byte == 16 * digit_value(text[2 * at]) + digit_value(text[2 * at + 1])
  }
}

spec fn digit_value(c: u8) -> Int {
  match c {
    '0'..='9' => Int(c) - '0'
    'a'..='f' => Int(c) - 'a' + 10
    else => Int(c) - 'A' + 10
  }
}
