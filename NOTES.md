# Notes

## Open questions
None.

## Rules that must always hold
1. What I enter at a hidden prompt never shows in decoded output or in an error message, even if
   the SIM repeats it or the trace is damaged. That holds whichever coding carries it or its echo,
   and whether it's filled with zeros or a carriage return. At a `digits` question, nor do its
   digits alone, whole or cut to the greatest length, wherever that leaves at least four.
2. My selection is shown as the item that I picked, from the menu that I was looking at.
3. A retry with a corrected length is the same command: it adds nothing and loses nothing.
4. The phone starts every exchange. A trace that breaks the protocol is reported with its line,
   and never crashes the program.
5. No encoded message carries or asks for more data than the phone's buffer holds.
6. An encoded script decodes to the same dialogue, whatever the size of the buffer.
7. A trace or a script gives the same answer, with the same line numbers, whichever line ends it has.
8. A trace that decodes without a fault passes `check` against its own decoded dialogue, and an
   encoded script passes against that script, whatever the buffer.
9. `check` exits with 0 only if every step of both files is in a pair that matches.
10. A hidden entry of either file never shows in anything that `check` prints.
11. An entry that keeps to its question's limits gets no comment.

## Other rules
- An entry is hidden if either the open prompt or its response's details say so, whichever command
  carries that response.
- If a hidden entry's response doesn't have the open prompt's details, its digits are masked if either
  says `digits`. By its details, they're cut to the greatest length of the latest question with that
  number, and aren't cut if there was none.
- At a hidden prompt, a response's text is an entry whichever type its details give. It's never
  skipped, or read as yes or no.
- A hidden entry that can't be read is a fault. That covers any malformed TERMINAL RESPONSE at a
  hidden prompt, and any other malformed response that has a question's details before its damage.
- If the SIM refuses a response to a hidden prompt partway, that's no fault so long as the phone
  sends it again, beginning with the same bytes, before it restarts or the trace ends.
- An entry is masked even if the SIM refused it or the customer went back. An empty one prints as
  `****` too. Numbers that aren't text, such as those of items and lines, aren't masked.
- If a packed hidden entry takes a multiple of seven bytes and its last code is 00, it's masked both
  with and without that last `@`. Every other packed text, a visible entry included, keeps its `@`.
- A hidden entry that ends in a carriage return or in U+FFFF is masked without that end too, since
  its echo may lose that as fill or padding.
- An entry is masked wherever its exact characters appear in a text of the trace, earlier or later,
  even inside an amount. A reworded one, such as "48 21", isn't.
- A refused command has no effect, so its prompt stays pending or open. Only well-known refusal
  statuses are printed, since a reply that was cut short may end in a PIN.
- These are faults: `6C XX` to a command with data, a FETCH that was announced only in the middle of
  a chain, and repeating a refused GET RESPONSE, where the phone has to begin again with FETCH.
- Commands outside the dialogue, such as VERIFY PIN, are skipped with a comment. Their data is never
  printed, and nor is the data that the SIM returns to anything but FETCH.
- The counts in `61 XX` and `91 XX` are hints, and a reply may be shorter than was asked for. A lost
  part shows up as a field whose length doesn't fit.
- A response has to repeat the open prompt's number, type and qualifier.
- A trace may end with a prompt unanswered, but not in the middle of a command or with a prompt
  still to fetch. That last fault leaves the texts showing, since every command has been read.
- Restarting the phone drops its main menu and any prompt, whether it's open or still to fetch.
- At a one-key question, an empty field 0D is still a text, so it takes the title's place, or prints as
  `enter ""`. One that's repeated or can't be read is a fault, as it is for `ask`.
- `encode` never sets a one-key question's yes/no bit, so `enter "yes"` sends those three letters.
- Two items of one menu can't have the same number.
- An entry that breaks its question's length or `digits` is no fault, so that a script can try one.
  Only `decode` points it out, and no comment or message tells a PIN's length.
- If the characters that a comment lists spell a hidden entry once the digits are left out, they're
  masked too.
- A script that begins with a prompt is encoded with a STATUS poll first. `encode` writes no retries.
- A prompt or an entry has to fit in one field, of 65,535 bytes.
- `encode` refuses a title or a label that ends in U+FFFF, at its prompt's line. It would be read as
  padding, which would break rule 6.
- To `check`, `enter ****` anywhere but straight after a hidden question is the same fault as it is
  to `encode`. Of several faults in a script, both commands choose in the same way.
- The comment of a failed decoding is a fault only on a line of its own. It ranks with other lines that
  can't be read, so it's reported before an earlier step that doesn't fit the dialogue.
- An entry that `check` counts as hidden because of its pair is masked like any other hidden entry,
  so without a last `@` that may be fill, carriage return or U+FFFF too.
- Stars in a script's hidden entry are just stars to the masking: `"48****"` doesn't mask "4821".
- `check` reads both files before it looks for faults, so a failed read exits with 2 even if the
  other file has a fault.
- If the SIM forgets to hide a PIN, `check` masks it only where it's paired with a hidden `enter`.
- `select 1 "Send****"` below the script's own item `1 "Send money"` is a fault to `check`, as it is to
  `encode`.
