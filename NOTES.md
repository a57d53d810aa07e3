# Notes

## Open questions
- **What are the protocol's exact bytes?** SPEC.md gives none. The program uses a subset of the
  public SIM Toolkit protocol, which README.md sets out. It hasn't met a trace from the operator.
- **Should a PIN be masked where it turns up in other text?** The program takes "all decoded
  output" at its word, so it masks a hidden entry in every text of the trace, earlier or later. If
  the PIN is 2000, then "GHS 2000" prints as "GHS ****", and a reader who knows the amount can work
  out the PIN. A PIN that the SIM has reworded, as in "20 00", isn't recognized.
- **Should decoding go on after a fault?** It stops, since past a damaged message it can't know
  which entries were hidden. So text before the fault is masked only for the entries read so far.

## Rules that must always hold
1. What I enter at a hidden prompt never shows in decoded output or in an error message, even if
   the SIM repeats it or the trace is damaged.
2. My selection is shown as the item that I picked, from the menu that I was looking at.
3. A retry with a corrected length is the same command: it adds nothing and loses nothing.
4. The phone starts every exchange. A trace that breaks the protocol is reported with its line,
   and never crashes the program.
5. No encoded message carries more data than the phone's buffer holds.
6. An encoded script decodes to the same dialogue, whatever the size of the buffer.
