#!/bin/sh
# Runs long traces and the largest messages through the built program, $PROGRAM.
set -eu

# Encodes the file `script` for a buffer, and compares its decoding with the file `expected`.
# The trace has to pass against both.
round_trip() {
  "$PROGRAM" encode --buffer "$1" script > trace
  "$PROGRAM" decode trace > dialogue
  cmp expected dialogue
  echo "matched $(grep -cE '^(SIM|Phone):' script), differed 0" > passed
  for file in script dialogue; do
    "$PROGRAM" check "$file" trace > report
    cmp passed report
  done
}

# 50,000 customers, each with another PIN, which the SIM repeats.
awk 'BEGIN {
  for (pin = 100000; pin < 150000; pin++) {
    print "SIM:   menu \"Sika\"\n         1 \"Send money\"\n         2 \"My PIN\""
    print "Phone: select 2 \"My PIN\""
    print "SIM:   ask \"New PIN\" hidden digits 4-6\nPhone: enter \"" pin "\""
    print "SIM:   show \"Your PIN is " pin "\"\nPhone: ok"
  }
}' > script
sed -e 's/enter ".*"/enter ****/' -e 's/is [0-9]*"/is ****"/' script > expected
round_trip 32

# A menu with every item number, and the longest notice, a byte at a time.
awk 'BEGIN {
  for (i = 0; i < 240; i++) label = label "x"
  print "SIM:   menu \"Full\""
  for (id = 0; id < 256; id++) print "         " id " \"" label "\""
  print "Phone: select 255 \"" label "\""
  printf "SIM:   show \""
  for (i = 0; i < 65521; i++) printf "y"
  print "\"\nPhone: ok"
}' > script
cp script expected
round_trip 1

# The longest entry, which breaks two limits.
entry=$(awk 'BEGIN { for (i = 0; i < 65534; i++) printf "z" }')
printf 'SIM:   ask "Amount" digits 1-6\nPhone: enter "%s"\n' "$entry" > script
{
  cat script
  echo "# lines 5-520: the entry's length is 65534, and the most is 6"
  echo "# lines 5-520: the entry has \"$entry\" where only digits are allowed"
} > expected
round_trip 255

# The longest one-key question, and its longest entry.
text=$(printf %.65521s "$entry")
printf 'SIM:   command 22 "%s"\nPhone: enter "%s"\n' "$text" "$entry" > script
cp script expected
round_trip 255

# A PIN whose digits fill a notice, and which the SIM also cuts to four.
digits=$(awk 'BEGIN { printf "4821"; for (i = 4; i < 65521; i++) printf "7" }')
visit='SIM:   ask "PIN" hidden digits 4-4\nPhone: enter %s\nSIM:   show "%s"\nPhone: ok\n'
printf "$visit" "\"#$digits\"" "$digits" "\"#$digits\"" 4821 > script
printf "$visit" '****' '****' '****' '****' > expected
round_trip 255
