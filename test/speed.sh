#!/bin/sh
# Checks that hidden entries don't slow down the masking of texts that have nothing to do with them.
set -eu

# Tries a PIN of each length from $1 to $2, and then shows $3 notices of $4 characters.
# Decoding takes about a second, so the limit leaves room for a slow machine.
expect_quick() {
  awk -v shortest="$1" -v longest="$2" -v notices="$3" -v size="$4" 'BEGIN {
    for (n = 1; n <= longest; n++) {
      pin = pin (n % 10)
      if (n >= shortest) print "SIM:   ask \"PIN\" hidden 4-6\nPhone: enter \"" pin "\""
    }
    while (length(text) < size) text = text "GHS 1234, "
    for (n = 0; n < notices; n++) print "SIM:   show \"" text "\"\nPhone: ok"
  }' > script
  sed 's/enter ".*"/enter ****/' script > expected
  "$PROGRAM" encode script > trace
  timeout 20 "$PROGRAM" decode trace > dialogue || { echo "too slow, or failed: $*"; exit 1; }
  cmp expected dialogue
}

expect_quick 5 255 40000 240
expect_quick 5 1000 4 65000      # Many lengths, and the longest texts.
expect_quick 30000 30020 6 65000 # A few very long entries.
