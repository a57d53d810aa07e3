#!/bin/sh
# Checks that hundreds of runs of stars stay quick against the longest texts.
set -eu

# Prints a script of 20 notices, each of which is $1 repeated $2 times, and then $3.
notices() {
  awk -v part="$1" -v count="$2" -v end="$3" 'BEGIN {
    for (i = 0; i < count; i++) text = text part
    for (n = 0; n < 20; n++) print "SIM: show \"" text end "\"\nPhone: ok"
  }'
}

# Checks the trace against such notices, and expects the exit code $4 and the last line $5.
# That takes well under a second, so the limit leaves room for a slow machine.
expect_quick() {
  notices "$1" "$2" "$3" > script
  code=0
  timeout 10 "$PROGRAM" check script trace > report || code=$?
  if [ "$code" != "$4" ] || [ "$(tail -n 1 report)" != "$5" ]; then
    echo "too slow, or wrong, with $2 parts: exit code $code"
    exit 1
  fi
}

letters() { head -c "$1" /dev/zero | tr '\0' a; }

notices a 65521 '' | "$PROGRAM" encode > trace
expect_quick 'a****' 900 a 0 'matched 40, differed 0'
expect_quick 'a****' 65521 '' 0 'matched 40, differed 0'
expect_quick 'a****' 65522 '' 3 'matched 20, differed 20'
expect_quick 'a****' 901 'b****' 3 'matched 20, differed 20'

# A long piece that nearly fits at every position.
expect_quick 'a****' 500 "$(letters 15000)b$(letters 15000)****" 3 'matched 20, differed 20'
