# Notes

## Open questions
None.

## Rules that must always hold
1. A hidden entry never shows in anything that `decode` or `check` prints, or in an error message.
   That holds if the SIM repeats it or the trace is damaged, whichever of `check`'s files has it,
   whichever coding carries it or its echo, and whether it's filled with zeros or a carriage return.
   At a `digits` question, nor do its digits alone, whole or cut to the greatest length, wherever
   that leaves at least four.
2. A selection is shown as the item that the customer picked, from the menu that was on the screen.
3. A retry with a corrected length is the same command: it adds nothing and loses nothing.
4. The phone starts every exchange. A trace that breaks the protocol is reported with its line,
   and never crashes the program.
5. No encoded message carries or asks for more data than the phone's buffer holds.
6. Whatever the size of the buffer, an encoded script decodes to the same dialogue, and passes `check`
   against that script.
7. A trace or a script gives the same answer, with the same line numbers, whichever line ends it has.
8. A trace that decodes without a fault passes `check` against its own decoded dialogue.
9. `check` exits with 0 only if every step of both files is in a pair that matches.
10. An entry that keeps to its question's limits gets no comment.

## Other rules
### Hidden entries
- An entry is masked even if the customer went back. An empty one prints as `****` too. Numbers that
  aren't text, such as those of items, aren't masked.
- An entry is also masked without an end that may be fill or padding. That's a carriage return,
  U+FFFF, or the last `@` of a packed entry that takes a multiple of seven bytes. The same goes for an
  entry that `check` counts as hidden because of its pair.
- If an entry's response doesn't have the open prompt's details, its digits are masked if either
  says `digits`. By its details, they're cut to the greatest length of the latest question with that
  number, and aren't cut if there was none.
- At a hidden prompt, a response's text is an entry whichever type its details give. It's never
  skipped, or read as yes or no.
- An entry that can't be read is a fault. That covers any malformed TERMINAL RESPONSE at a hidden
  prompt. It also covers any command with a question's details before its damage, if they or the open
  prompt say that it's hidden. But if the SIM refused a response to a hidden prompt, the phone may
  send it again, beginning with the same bytes, before it restarts or the trace ends.

### Traces
- Only well-known refusal statuses are printed, since a reply that was cut short may end in a PIN.
- Commands outside the dialogue, such as VERIFY PIN, are skipped with a comment. Their data is never
  printed, and nor is the data that the SIM returns to anything but FETCH.
- A FETCH that was announced only in the middle of a chain is a fault. So is repeating a refused
  GET RESPONSE, where the phone has to begin again with FETCH.
- The counts in `61 XX` and `91 XX` are hints, and a reply may be shorter than was asked for. A lost
  part shows up as a field whose length doesn't fit.
- A response has to repeat the open prompt's number, type and qualifier.
- A trace may end with a prompt unanswered, but not in the middle of a command.
- Two items of one menu can't have the same number, in a trace or in a script.
- At a one-key question, an empty field 0D is still a text, so it takes the title's place, or prints as
  `enter ""`. One that's repeated or can't be read is a fault.

### Scripts
- A script that begins with a prompt is encoded with a STATUS poll first. `encode` writes no retries.
- `encode` never sets a one-key question's yes/no bit, so `enter "yes"` sends those three letters.
- `encode` refuses a prompt or an entry that doesn't fit in one field, of 65,535 bytes.
- `encode` refuses a title or a label that ends in U+FFFF, at its prompt's line. It would be read as
  padding, which would break rule 6.
- A line that can't be read is reported before an earlier step that doesn't fit the dialogue. The
  comment of a failed decoding counts as such a line, but only if it's on a line of its own.
- `check` reads both files before it looks for faults, so a failed read exits with 2 even if the
  other file has a fault.
