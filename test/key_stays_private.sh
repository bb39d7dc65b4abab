#!/bin/sh
# A program that imports the package can't print, log, encode or read a key except by `reveal_hex`.
set -eu

mkdir -p tmp
trap 'rm -f tmp/misuse.stet' EXIT

# Checks a program that runs the statement $1 with a key.
check_use() {
  cat > tmp/misuse.stet <<END
import json
import quadrat { SurveyKey }

fn main() {
  key = SurveyKey.from_bytes(Random.bytes(16)) else panic("a key is 16 bytes")
  Console.print(json.encode("a survey"))
  $1
}
END
  stet check tmp/misuse.stet 2>&1
}

# Expects the compiler to refuse the statement $1, with the error code $2.
expect_refused() {
  if output=$(check_use "$1") || ! echo "$output" | grep -q "error: $2:"; then
    printf '%s should be refused as %s, but got:\n%s\n' "$1" "$2" "$output"
    exit 1
  fi
}

check_use 'Console.print(key.reveal_hex())'
expect_refused 'Console.print("{key}")' not-printable
expect_refused 'Log.line("{key}")' interpolation-type
expect_refused 'Console.print(json.encode(key))' unmet-trait
expect_refused 'Console.print("{key.bytes}")' private-field
