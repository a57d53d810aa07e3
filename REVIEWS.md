# Reviews

## 2027-01-08, at 3b3d078
**No bug found.**

### What was tried, on the built program
- 4,000 generated conversations against a separate model of README.md's rules. They had every kind
  of coding, both fills, padded labels, odd characters, overlapping PINs, chains, retries, refusals,
  restarts, mixed line ends, and 2,560 comments on limits. All agreed. Each also passed `check`
  against its own dialogue, and again after `encode`. A damaged copy of each crashed nothing.
- By hand: empty entries, a least length above the greatest, label forms 81 and 82, a packed PIN that
  really ends in `@`, bad escapes and huge numbers, and the largest prompt and entry, and one byte more.
- A trace twice over, the program piped into itself, a folder, a missing file and a full disk.
- 200,000 different PINs (70 MB), 2,000 menus of 256 items, and texts with 13,000 runs of stars.
  Each command took under a second on each.

### For the owner to decide
These follow the written rules, or the rules leave them open, but each could hurt. The worst is first.
1. **A PIN that's too long shows if the SIM cuts it down.** After `ask "PIN" hidden digits 4-4` and
   `enter "48217"` or `enter "4821 "`, the notice "PIN set to 4821" prints in full. It counts as a
   reworded copy, but it's the customer's real new PIN, and some phones are now known to let such
   entries through. Should an entry also be masked as its limits would cut it?
2. **`check` prints a PIN that the SIM forgot to hide, unless it's paired with an `enter`.** Take a
   script with `ask "PIN" hidden digits 4-4` and `Phone: cancel`, and a trace with that question not
   hidden, answered by 4821. The report has `+ Phone: enter "4821"`. An echo of a refused first
   attempt shows too. README.md says so. Should the script's `hidden` be enough?
3. **An entry that happens to hold a PIN loses its comment on length, without a word.** With the PIN
   1234, the nine-digit mobile number 024123456 at `digits 10-10` prints as `enter "024****56"` and
   gets no comment. Trying the too-short PIN 1 does that to every entry with a 1 in it. This belongs
   with the open question in NOTES.md.
4. **`check` passes a masked echo, and any number that the SIM should have starred out.** The script's
   `show "To 024****567"` matches "To 0241234567", and `show "PIN is ****"` matches "PIN is 4821".
   A script has no way to ask for four real stars. Should it have one?
5. **Some harmless commands stop the decoding,** which masks every text:
   - A prompt of type 10 (a call) with two titles, as the SIM Toolkit allows, gives "a field that may
     appear only once is repeated". README.md doesn't give that rule.
   - A response to `command 12` whose text has coding 48 is a fault, though that text is never printed.
   - `> 00 D6 00 00 06 01 03 26 23 14 05` and `< 90 00`, which writes a date and the time 23:14:05,
     gives "a hidden entry can't be read", since it looks like a question's details. With 22 for 23,
     it's skipped.
6. **A comment can tell something of a hidden entry.**
   - With the hidden entry "ama", a visible "a1m2a" at a `digits` question prints in full, and then
     `the entry has "****"`, which gives the hidden one away. README.md says so.
   - After `encode --buffer 1`, `decode --commands` puts a four-digit PIN's response at lines 45-82,
     and a six-digit one's at 45-86. NOTES.md says both that line numbers aren't masked and that no
     comment tells a PIN's length.

The other gaps in README.md behave as it says: a PIN with a flipped bit or a spaced-out echo shows,
and the worst case for masking takes about a second for each notice.

## 2027-01-08, at ccb2eee
**No bug found.** This review looked where the one above didn't.

### What was tried, on the release build
- `check` on 5,000 pairs of generated dialogues, of which 2,096 differed, against a separate model.
  They had stars, left-out labels, comments, and questions hidden on just one side. Every report,
  line number, mask and exit code agreed. `encode` and `check` also agreed on 4,238 damaged scripts.
- 10,000 traces with commands in any order, of which 6,852 had a fault, against a model. They had
  stale menus, restarts, refusals and repeated retries. Every answer and fault's line agreed.
- Every Unicode character through `encode`, `decode` and `check`, and the GSM alphabet against Perl's.
- Links, a loop of links, named pipes, `/dev/stdin`, odd file names, closed input and output, output
  added to the input file, swapped arguments, and wrong values for `--buffer`.
- Up to 500,000 polls, retries, refusals or selections, most with a 62 KB menu or entry in hand, and
  20 million blank lines. Each took under a second.

### For the owner to decide
These follow the written rules too, and are new. The worst is first.
1. **A PIN shows if the phone adds a character that the SIM drops.** At `ask "PIN" hidden digits 4-4`,
   the phone sends `8D 06 04 34 38 32 31 00`, which is 4821 and a zero byte. The notice "PIN is 4821"
   prints in full, with exit code 0, since the entry is read as "4821@". So it does after a last
   U+0000 or a first U+FEFF in UCS-2, a spare zero byte in packed text, or "4821#" at `digits 4-6`.
   That last entry keeps to its limits, so cutting entries down, as in case 1 above, wouldn't be
   enough. Should "filled with zeros" in NOTES.md's rule 1 cover whole zero bytes?
2. **A one-key question loses its text and its answer.** A prompt of type 22 (the SIM Toolkit's GET
   INKEY) with the text "Send GHS 500? Y/N", answered "N", prints as `command 22 ""` and `Phone: ok`.
   That reads as consent. The trace also passes `check` against the dialogue of "Send GHS 5? Y/N"
   answered "Y". Do the wallet's menus use this type?
3. **A capture that stops at the PIN's question shows an earlier copy of the PIN.** With the notice
   "First PIN 4821", then a hidden question, and then the end of the file, the notice prints in full
   and the exit code is 0. Should a trace that ends at an open hidden question mask every text?
4. **`check` can pass when it has compared next to nothing.** If a fault stops `decode`, its output is
   still a valid script, in which every text is `"****"`. Saved from a trace with "Amount", "50" and
   "Sent 50", it passes one with "Other", "999" and "Failed". `encode` takes it too, if it has no
   hidden entry. An empty script passes against an empty trace. Should `check` refuse these?
5. **An invisible character inside an echo defeats the mask.** With the PIN 4821, a notice with U+200B
   or U+00AD between 48 and 21 is printed unescaped, so it can look just like the PIN. It counts as a
   reworded copy. Should such characters be escaped?
