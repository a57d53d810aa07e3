// The rules that Decoder.apply is proved to keep. They give instructions by their codes in
// README.md, and not by the program's table.
part of decoder

// A command, with the decoder as it was before and after it.
spec data Change { command: Command, lines: Lines, before: Decoder, after: Decoder, is_fault: Bool }

spec fn Change.was_hidden(self) -> Bool { @before.session.is_prompt_hidden() }

spec fn Change.is_refused(self) -> Bool { @command.ending is :refused(_) }

spec fn Change.has_unreadable_entry(self) -> Bool {
  not (response.read(@command.sent, @was_hidden()) returns _)
    and seems_hidden(@command, @was_hidden())
}

spec fn Change.may_be_resent(self) -> Bool {
  @is_refused() and @command.instruction == 0x14 and @was_hidden()
}

// Whether the command has this instruction, wasn't refused, and has no entry that can't be read.
spec fn Change.is_accepted(self, instruction: u8) -> Bool {
  @command.instruction == instruction and not @is_refused() and not @has_unreadable_entry()
}

spec fn Change.announced(self) -> Int? {
  if @command.ending is :prompt_pending { some(@lines.last) } else { none }
}

spec fn follows_dialogue(change: Change) -> Bool {
  change.refusal_has_no_effect()
    and change.restart_drops_prompts()
    and change.fetch_opens_prompt()
    and change.response_selects_item()
    and change.envelope_opens_item()
    and change.announcement_stands()
    and change.others_leave_prompts()
}

// A refused command, whatever it is, has no effect, and only comments are printed for it.
spec fn Change.refusal_has_no_effect(self) -> Bool {
  if @is_refused() {
    @after.session.shows_same_as(@before.session)
      and @after.pending_line == @before.pending_line
      and @after.events.size == @before.events.size + 2
      and @after.events[@after.events.size - 2..] is [:command(_, _), :refused(_, _, _)]
      and @is_fault == (@has_unreadable_entry() and not @may_be_resent())
  }
}

// A restart drops the main menu and any prompt, whether that's open or still to fetch.
spec fn Change.restart_drops_prompts(self) -> Bool {
  if @is_accepted(0x10) {
    not @is_fault
      and @after.session.main_menu.is_empty()
      and @after.session.open is none
      and @after.pending_line == @announced()
  }
}

// A prompt can be fetched exactly when one is pending and none is open. It's then the open one.
spec fn Change.fetch_opens_prompt(self) -> Bool {
  if @is_accepted(0x12) {
    if prompt.read(@command.received) returns fetched {
      @is_fault == (@before.pending_line is none or @before.session.open is not none)
        and (@is_fault or @after.session.open == fetched and @after.pending_line == @announced())
    } else {
      @is_fault
    }
  }
}

// A response to a menu selects the item with its number, and each of the items can be selected.
spec fn Change.response_selects_item(self) -> Bool {
  if not @is_refused()
      and @command.instruction == 0x14
      and response.read(@command.sent, @was_hidden()) returns (details, given)
      and given.declined is none
      and @before.session.open is some(open)
      and open.prompt is :menu(menu) {
    is_valid = details == open.details and menu.items.any(item => given.item_id == item.id)
    @is_fault != is_valid
      and (@is_fault
        or @after.events.last() is some(:answered(:selected(item))) and given.item_id == item.id)
  }
}

// So does an envelope, in the main menu.
spec fn Change.envelope_opens_item(self) -> Bool {
  if @is_accepted(0xc2) and response.read_selection(@command.sent) returns some(id) {
    is_valid = @before.session.open is none and @before.session.main_menu.any(item => item.id == id)
    @is_fault != is_valid
      and (@is_fault or @after.events.last() is some(:opened(item)) and item.id == id)
  }
}

// Only a restart or a FETCH takes back an announcement.
spec fn Change.announcement_stands(self) -> Bool {
  if not @is_fault and @command.instruction is not (0x10 | 0x12) {
    @after.pending_line == (@announced() else @before.pending_line)
  }
}

// Polls, envelopes and unknown commands leave the main menu and the open prompt alone.
spec fn Change.others_leave_prompts(self) -> Bool {
  if @command.instruction is not (0x10 | 0x12 | 0x14) {
    @after.session.shows_same_as(@before.session)
  }
}

spec fn keeps_secrets(change: Change) -> Bool {
  change.entry_is_remembered()
    and change.malformed_response_is_noticed()
    and change.unreadable_entry_is_not_dropped()
}

// A hidden entry is remembered, with its digits, whatever its command is and however that ends.
spec fn Change.entry_is_remembered(self) -> Bool {
  if response.read(@command.sent, @was_hidden()) returns (details, given)
      and @before.session.hides_entry(details) {
    is_remembered(given.entry, @after.session.secrets)
      and if given.entry is some(entry) and @before.session.open is some(open) {
        entries.has_digits_of(@after.session.secrets, entry.text, open.prompt)
      }
  }
}

// Any malformed response at a hidden prompt counts as an entry that can't be read.
spec fn Change.malformed_response_is_noticed(self) -> Bool {
  if @command.instruction == 0x14
      and @was_hidden()
      and not (response.read(@command.sent, @was_hidden()) returns _) {
    @has_unreadable_entry()
  }
}

// Such an entry stops the decoding, or else leaves a fragment that has to be sent again.
spec fn Change.unreadable_entry_is_not_dropped(self) -> Bool {
  (if @has_unreadable_entry() and not @may_be_resent() { @is_fault })
    and if @has_unreadable_entry() and @may_be_resent() and @before.lookout.fragment is none {
      @after.lookout.fragment is some(kept) and kept.sent == @command.sent
    } else {
      @after.lookout.fragment == @before.lookout.fragment
    }
}
