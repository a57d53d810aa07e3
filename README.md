# simmenu

simmenu is a command for people who test a wallet whose menus run on a SIM card. It reads the messages
that passed between a phone and a test SIM, and prints what the customer saw and did, with any PIN
masked. It can also write those messages for a dialogue that you describe, and check a captured
session against the dialogue that you expected.

This page uses these words:
- A **trace** is a text file of the messages between the phone and the SIM, in hex. A message from
  the phone and the SIM's reply make one **exchange**.
- A **joined command** is all the exchanges that one of the phone's commands took. There are several
  if its data or its reply went in parts, or if the phone had to retry with a corrected length.
- A **prompt** is something that the SIM asks the phone to show or do, such as a menu or a question.
  The prompts and the customer's answers make up the **dialogue**.
- A **script** is a dialogue that's written down in a text file.
- An **entry** is what the customer types at a question. It's a **hidden entry** if the question, or
  the phone's response to it, says that it mustn't be shown, as with a PIN. To **mask** it is to print
  `****` in its place.

## Decoding a trace
Build the program, and decode the example, in which a customer changes her PIN:

    stet release -o out/simmenu
    out/simmenu decode examples/change-pin.trace

That prints the dialogue. This test SIM repeats the new PIN in its last notice, so it's masked there
too:

    Phone: start
    SIM:   main-menu "Sika"
             1 "Send money"
             2 "My PIN"
    Phone: ok
    Phone: open 2 "My PIN"
    SIM:   menu "My PIN"
             1 "Reset"
             2 "Change"
    Phone: select 2 "Change"
    SIM:   ask "New PIN" hidden digits 4-6
    Phone: enter ****
    SIM:   show "Your PIN is now ****"
    Phone: ok

## The commands
| Command | What it does |
|-|-|
| `decode [TRACE]` | Prints a trace's dialogue. With `--commands`, it also lists each joined command, with the lines that it took |
| `encode [SCRIPT]` | Prints a trace for a script. `--buffer BYTES` sets the most data in one message, from 1 to 255 (the default). Headers and status bytes don't count |
| `check SCRIPT [TRACE]` | Reports where a trace's dialogue differs from a script |

`decode` and `encode` read standard input if there's no file, or it's `-`. So this encodes a script
for a phone with a buffer of 16 bytes, and decodes it again:

    out/simmenu encode --buffer 16 examples/send-money.script | out/simmenu decode --commands

**A script and its trace hold the real PIN,** so take care where you keep them.

The exit code is 1 for a fault in the input, and 2 for a wrong command line or a failed read or
write, or 141 if the reader of a pipe goes away. A fault is reported by its line, and never quotes
the input. `decode` prints the dialogue up to the fault, and the other commands print nothing.

## Scripts
A script is written as a decoded dialogue is printed, with the real entry in place of `****`. `#`
begins a comment. Texts may have `\"`, `\\`, `\n` and `\u{20b5}` in them. A CR in a text has to be
written as `\u{d}`. In scripts and traces alike, LF, CR LF and a lone CR each end one line, however
they're mixed.

| Line | Meaning |
|-|-|
| `SIM: main-menu "Title"` | Sets up the phone's main menu. Lines such as `1 "Label"` follow, and with none it's removed |
| `SIM: menu "Title"` | Asks for one of the items that follow |
| `SIM: show "Text"` | Shows a notice |
| `SIM: ask "Text" [hidden] [digits] MIN-MAX` | Asks for an entry of that many characters. A MAX of 255 is no limit |
| `SIM: command 22 "Text"` | Asks for one key |
| `SIM: command 13 "Title"` | Any other prompt, by its type in hex, such as sending an SMS |
| `Phone: start` | The phone is switched on |
| `Phone: open 1 ["Label"]` | Opens an item of the main menu. The label is checked if it's given |
| `Phone: select 1 ["Label"]` | Answers a `menu` in the same way |
| `Phone: enter "Text"` | Answers an `ask` or a `command 22` |
| `Phone: ok` | Answers any prompt but a `menu` or an `ask` |
| `Phone: back`, `cancel`, `timeout`, `help` or `unable` | Declines a prompt |

Wherever a text is printed, the invisible U+00AD, U+200B to U+200D, U+2060 and U+FEFF are escaped,
as in `\u{200b}`. So are characters that could control a terminal.

## Checking a trace
`check` exits with 0 if nothing differed, and else with 3. The example's script doesn't expect the SIM
to repeat the PIN:

    out/simmenu check examples/change-pin.script examples/change-pin.trace

So that prints the script's step after `-`, and the trace's after `+`:

    script line 14, trace line 30
    - SIM:   show "PIN changed. Ref ****"
    + SIM:   show "Your PIN is now ****"
    matched 9, differed 1

- Either file may be `-` for standard input, which is the default for TRACE, but not both. A fault
  says `script line 4:` or `trace line 7:`, and if both have one, it's the script's.
- The script follows the rules of `encode`, except that `enter ****` may answer a hidden question,
  a text may be of any size, and a label may end in U+FFFF.
- A step is a `SIM:` or `Phone:` line, with its items. The steps are paired in order, so polls,
  retries, and refused or skipped commands make no difference. A trace's step is at the first line of
  its joined command, which for a prompt is its FETCH.
- A pair matches if it has the same words, numbers and order of items, and its texts match. A label
  that's left out after `open` or `select` isn't compared.
- A script's text has to match all of the trace's text, before masking, so the two sides of a report
  may look alike. **Four or more stars stand for any characters,** or none. Fewer are just stars.
- Two `enter` steps match if either is hidden, and both entries then count as hidden. Every printed
  text is masked with the hidden entries of both files.
- The dialogues part where the word after `SIM:` or `Phone:` differs, or the number after `open`,
  `select` or `command`, or where just one has ended, as in `script line 9, trace end`. `check` then
  prints `# the dialogues part here`, and pairs nothing more.

## Traces
The protocol is this subset of the SIM Toolkit's, with no checksum. Each line is one message in hex,
after `>` for the phone or `<` for the SIM, and `#` begins a comment. The phone sends a class, an
instruction, two parameters, a length and any data. With no data, the length is the most that it
wants back, and 00 means 256. Bit 0x10 of the class says that another part of the command follows.
The SIM replies with any data, and then a status:

| Status | The phone then |
|-|-|
| `90 00` | is done, or sends its next part |
| `61 XX` or `9F XX` | gets more, by GET RESPONSE (C0) |
| `6C XX` | repeats its request with length XX. Only a request with no data can be corrected |
| `91 XX` | collects a prompt by FETCH (12), and answers it by TERMINAL RESPONSE (14) |
| any other `62` to `6F`, or `90` to `9E` | has been refused, which is printed as a comment |

TERMINAL PROFILE (10) starts the phone, STATUS (F2) polls, and ENVELOPE (C2) opens an item.

A field is a tag, a length (`00` to `7F`, `81 XX` or `82 XX XX`) and a value. A prompt is a field D0,
and a selection from the main menu is a field D3. They hold these fields, of which a response is a
plain list. The top bit of these tags is ignored, and other fields are skipped.

| Tag | Value |
|-|-|
| 01 | The prompt's number, type and qualifier. The types are 21 `show`, 23 `ask`, 24 `menu` and 25 `main-menu`. For `ask`, bit 0x04 of the qualifier hides the entry, and bit 0x01 allows more than digits |
| 03 | The result: 00 to 0F for success, 10 `cancel`, 11 `back`, 12 `timeout`, 13 `help`, or else `unable` |
| 05 | A title, in one of the forms below |
| 0D | A text, after its coding: 00, 0F or F0 to F3 for packed GSM, 04 or F4 to F7 for GSM, or 08 for UCS-2. Packed text loses a last carriage return that fills seven spare bits, and zeros there read as `@` |
| 0F | An item's number, and its label, coded as a title is |
| 10 | The selected item's number |
| 11 | The least and greatest length of an entry |
| 15 | Makes a selection from the main menu a request for help, which is skipped |

Any other type is printed as a `command`:
- It shows its first title, and skips the rest. Two titles in a menu are a fault.
- In a response to any `command` but 22, the texts are skipped, whatever they hold.
- Type 22 is a one-key question. Its text is field 0D, or without that field, its title. A successful
  response prints as `enter` if it has a text, and else as `ok`, and gets no comment on limits.
  `encode` writes both the question and the entry as ordinary texts, in field 0D.
- With bit 0x04 of the qualifier, that question is yes/no, and isn't hidden. The response's text
  `04 00` then prints as `enter "no"`, and `04 01` as `enter "yes"`. Any other is read as usual.

A title or a label may be padded with FF. Its first byte gives its form:

| First byte | The rest |
|-|-|
| 80 | UCS-2. An odd last byte is dropped if it's FF, and then every character FF FF at the end |
| 81 | A count, a base of one byte, which is multiplied by 128, and the counted bytes |
| 82 | A count, a base of two bytes, high first, and the counted bytes |
| Any other | It's all in the GSM alphabet, and every FF at the end is dropped |

A counted byte below 80 is a GSM code, so an escape and its code count as two. Any other, even FF,
is the character at the base plus its low seven bits, which can't be in D800 to DFFF or above FFFF.
Only FF may follow the counted bytes. `encode` writes only codings 04 and 08, and labels in GSM or
form 80, with no padding.

## What's masked
A hidden entry is masked wherever a text of the trace has its exact characters, earlier or later, and
even inside an amount. At a `digits` question, so are two more forms: its digits 0 to 9 alone, in
order, and those digits cut to the question's greatest length, where 255 is no limit. So "60 517" at
`hidden digits 4-4` also masks 60517 and 6051.

- Either form is left out if it has fewer than four digits.
- This covers entries that the SIM refused, and every entry that `check` counts as hidden, each by
  its own question.
- A copy that has only lost its end as fill or padding is masked too, as NOTES.md describes.
- **Any other altered copy still shows,** such as "60-51", "605" or one with an invisible character
  inside.

If a fault stops `decode`, **every text is printed as `"****"`**, since one of them may hold an entry
that wasn't reached. To read them anyway, decode just the lines before the faulty command, as in
`head -n 21 FILE | out/simmenu decode`. That masks only the entries in those lines.

If `decode` had shown a prompt before such a fault, it ends with this comment:

    # every text is masked, since a hidden entry may be in the unread part

Those masks would match any texts. So to `check` and `encode`, that line of a script is a fault, with
or without blanks around it. Two kinds of fault mask no text, and so don't print the comment. One is a
fault before any prompt. The other is a trace that just ends with a prompt still to fetch.

## Entries that break their limits
Some phones let through what a question forbids. `decode` points that out in comments, with the lines
of the response's joined command:

    SIM:   ask "Amount" digits 1-6
    Phone: enter "1,000.50"
    # lines 5-6: the entry's length is 8, and the most is 6
    # lines 5-6: the entry has ",." where only digits are allowed

- Each comment that applies is printed, in this order: too short (`the entry's length is 9, and the
  least is 10`), too long, not digits. A response that's refused, or that declines, gets none.
- A length counts characters, so € and ₵ are one each, and so is a last `@` that a packed entry keeps.
  A greatest length of 255 means that there's no upper limit.
- `digits` allows 0 to 9, `*`, `#` and `+`. The comment gives the other characters, in order and with
  repeats, quoted, escaped and masked as a text is.
- **A hidden entry gets no comment,** since that would tell its length or its characters. If any of a
  visible entry is masked, its length isn't given, and only the characters that show are listed. So
  no entry gets a comment when a fault masks every text.
- None of this is a fault. `encode` accepts such an entry, so that a script can try one, and `check`
  says nothing of it.

## What's proved, and what's tested
The compiler proves the statements in the first part below for every input. Those in the second are
only tested, on chosen and generated inputs. `stet prove` and `stet test --scripts` check them.

### Proved
No input makes the program panic, though it can run out of memory.

The other proofs leave out reading the input. They begin with a trace's exchanges or a script's
steps, and take each prompt and response to be what the program reads from its fields.

About `decode`:
- **Every hidden entry is remembered** to the end of the trace, even if its response was refused or
  came in another command. An entry is hidden if its question or its response says so. If it was
  read in two ways, with and without a last `@` that may be fill, both are remembered. If the open
  question is `digits`, so are the entry's digits, whole and cut, wherever that leaves at least four.
- A response to a hidden question that can't be read is a fault, unless the SIM refused it and the
  phone then sent a readable one that begins with the same bytes.
- **Every printed text is masked,** with the hidden entries of the whole trace. One `****` replaces
  each run of characters that belong to those entries, however they overlap. A line prints the same
  whatever its masks hide, and nothing but the dialogue and its comments goes to standard output.
- If a fault stopped the decoding, each text is just `****`.
- The `Phone:` line that answers a hidden question is the same whatever was entered.
- **An entry that keeps to its question's limits gets no comment,** and nor does a hidden, refused or
  declined one. For any other entry, each limit that it breaks is pointed out straight after it, with
  just two exceptions. Nothing is said of its length if any of it is masked, or of `digits` if all
  the characters that break that limit are masked.
- **A selection** is the item with that number in the menu that was last shown, or in the main menu
  that the phone last accepted since it started. Each of those items can be selected.
- **A refused command** changes neither the main menu, the open prompt nor a prompt that's still to
  fetch. **A restart** drops all three. Polls, envelopes and unknown commands may announce a prompt,
  and otherwise leave all three alone.
- A FETCH of a readable prompt is accepted exactly when one was announced and none is open. But a
  FETCH, a restart or an envelope is a fault if its data looks like a hidden entry that can't be read.
- **A joined command** has every byte of its exchanges once, in order, with the first one's
  instruction and the last one's status. It ends exactly when it's refused, or when no part and no
  retry is still to come. It takes effect once, when it ends.
- Asking for a wrong length and **retrying** gives the same command as asking for the right one.
- Packed text gives one code for every seven bits, and one fewer exactly when a carriage return
  fills seven spare bits. Which codes they are is only tested.

About `encode`, up to where its messages are written out:
- No message carries or asks for more data than **`--buffer`** allows.
- Splitting a command or a prompt into parts keeps every byte, in order.
- A field reads back as it was written.

About `check`:
- **It passes exactly when every step of both files is in a pair that matches,** and neither file has
  a fault. A fault prints nothing on standard output. Deciding whether one pair matches or parts is
  only tested, apart from the next rule.
- In matching two texts, a run of four or more stars stands for any characters, and all the rest has
  to be the same.
- **Its report is masked** with the hidden entries of both files, and with any entry that's paired
  with a hidden one. That includes the two forms of their digits, each by its own question. A step
  prints the same whatever its masks hide, and nothing but the report goes to standard output.

### Only tested
The tests cover these jobs and rules, and no proof does:
- Reading the command line and the files, and ending with the right exit code.
- Reading and writing the lines of traces and scripts, statuses, alphabets, prompts and responses.
  So finding an entry or an item's number in a message's bytes is only tested, and so is recognizing
  a malformed response by its details.
- That a hidden entry is masked whichever coding or fill it and its echo have. That includes finding
  the second reading of one that may be filled with zeros.
- That a PIN's digits are masked if its response is late, or its question was damaged.
- That nothing but a hidden entry or one of its forms is masked.
- What's printed for a one-key question and its answer. That a command's other titles and texts are
  skipped, and that a text at a hidden prompt never is.
- That a script from a failed decoding is refused.
- That a trace or a script gives the same answer and line numbers, whichever line ends it has.
- That a valid trace is accepted. The proofs about joining cover the exchanges that aren't faults.
- The wording and escaping of the printed lines, that the phone starts every exchange, and which
  fault is reported at which line. A fault holds only a line number and a fixed sentence.
- That the comments on an entry come once each and in order, with the right lines, lengths and
  characters. That the whole output is the same whichever PIN a visible entry holds.
- Whole conversations against a model that shares none of the program's logic. They have refusals at
  any exchange, polls, skipped commands, restarts, chains, retries and all three codings.
- That a damaged trace doesn't bring out a PIN that's shown both before and after its entry. The
  tests lose, repeat, cut and turn round each line, flip each bit, and put malformed responses in
  each kind of command.
- That a script decodes to its own dialogue, whatever the buffer and the retries.
- That a trace passes `check` against its own decoded dialogue, and an encoded script against that
  script, whatever the buffer.
- Which pairs `check` reports, with their lines and counts, against a model. That hundreds of runs of
  stars stay quick against the longest texts.

### Not guaranteed
- **A mask inside a number that the reader knows can give the PIN away.** If the PIN is 2000, then
  "GHS 2000" prints as "GHS ****". So test PINs should differ from the amounts and phone numbers in
  use. The same goes for a mask in a comment, where an entry's other characters spell a PIN.
- Messages have no checksum. Damage that changes or removes an entry can leave a valid trace, and
  the true PIN then isn't masked where the SIM shows it. Apart from the two forms of its digits, a
  copy of a PIN that's damaged, reworded or cut short isn't masked either. Nor is a PIN whose chain
  was refused and then sent again with other digits in the part that hadn't been sent.
- A PIN isn't masked if the capture ends before it's entered.
- Another command whose data resembles a damaged hidden response is a fault.
- Line numbers aren't masked, so with a very small buffer they can tell a PIN's length.
- If the SIM forgets to hide a PIN, `check` only knows that from the script's `enter` that it's paired
  with. So it isn't masked if the dialogues part first, and nor is another attempt that was refused.
- Masking is slow on a text that keeps repeating the first eight characters of long entries. With
  entries of 255 lengths that begin with a run of ones, each notice of 65,000 ones took a second.
- The program holds the whole input and the whole dialogue in memory. A trace of 570 MB took 1.6 GB
  and 7 seconds. Checking one of 350 MB against a script of 115 MB took about the same.
