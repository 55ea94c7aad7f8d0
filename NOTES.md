# Notes

## Rules that must always hold
1. Every case appears in exactly one slot.
2. Co-defendants are heard in one slot.
3. Each slot has an interpreter booked for every language that its cases need, and no case is on the calendar at a time when its interpreter isn't available.
4. Each in-custody case is heard before its deadline.
5. A move that would break a rule is refused, and a move or a delay that's refused changes nothing.
6. The calendar that's shown, published or opened from a draft is never out of date. It has the cases and the morning as they stand now, with every accepted delay. Withdrawing it loses no delay, unless `morning` changes the start meanwhile.
7. The calendar is withdrawn only when no calendar could keep every rule.
8. If a severed case fits in a slot with room, no other case moves. Apart from severing's own order, making room for a hearing moves no more hearings than it has to.
9. Nothing is published unless the clerk has said yes.
10. A draft that's opened again has every change that was saved, and its calendar keeps every rule. Saving it never touches another file.

## Other rules

### Typing
- A case number is any one word, and is kept in capitals. Wherever it's read, any dash or minus sign in it is a hyphen.
- A case needs at most one language. Wherever a language is typed or completed, with or without a plus sign, capitals don't count, ’, ‘ and ʼ match ', and any dash matches a hyphen. A new language keeps its first spelling.
- Characters that can't be seen, such as a zero-width space, are left out of what's typed or on the `--cases` list. Control characters are refused, and U+200E counts as one.
- Each line of a paste is a command. U+000B and U+2028 don't end a line there, and count as spaces.
- In a menu, a case's whole number picks its hearing, in any spelling that the prompt accepts. It's never taken for part of another number, so it finds nothing to trade with if that case is in another slot. Wherever a menu's lines are numbered, a line's number comes before a case's that's the same.
- A delay's minutes may have leading zeros. However many digits they have, too many minutes are refused for ending the morning after 23:59.

### Cases and interpreters
- A co-defendant's co-defendants are all heard together, in one slot that suits all of their languages and deadlines.
- A case may be called at any time in its slot, so the slot has to *end* by the deadline. A deadline of 10:00 allows the 9:30 slot, and one of 9:59 doesn't. A deadline is a time on the calendar's own day.
- A case that's on the `--cases` list but wasn't added doesn't stop publishing, and one that isn't on it can still be added.
- Hours can be set for any language but English, with or without a case in it. They needn't line up with the slots or the morning, and stay until they're cleared. A language that has hours is known. `interpreter` lists them alphabetically, whatever their capitals and accents.
- `interpreter` answers an unknown name that ends in a time with its usage, even after a plus sign, since that's one time too many.
- A booked hour may start with any slot, and may run past the end of the morning. A block that would run past its interpreter's END starts just enough earlier to end then, even before the morning, but never before START, so it may still run over. Blocks that touch are printed as one, and are listed by their printed start.

### Placing hearings
- Grouping prefers fewer interpreter hours, then each language closer together, then earlier slots. The same cases, entered in the same order, get the same calendar. A few spare hours on a thousand cases are acceptable.
- A move offers no trade if the moved hearing itself would be late or outside its interpreters' hours.
- After a change, a hearing keeps its clock time. After a delay, or a `morning` that changes the start by something other than whole half-hours, it keeps its place in the morning instead. If that slot is too late, outside its interpreters' hours, gone, too full, or needed by a hearing that can't otherwise be heard, it's placed as a new case would be.
- A withdrawn calendar that comes back is compared with the morning that it last had, plus the delays that it's waiting for. After any change, the console names just the cases whose times differ from the ones last shown.
- When a change other than severing leaves hearings needing slots, the fewest others move, counted over all of them together. Among equal choices, the hearing that was entered last gives way. If several have to, two choices are compared by the earliest entered hearing that only one of them moves, and that hearing stays.
- Severing a case that has no co-defendants prints its line, and changes nothing. When severing overfills a slot, the severed case is placed as a new case would be. If no slot with room meets its deadline and its interpreter's hours, only its former co-defendants move. Other hearings move only if that's impossible too, and then as few as can. The parted cases then stay unless moving spares other cases, which are counted one by one and not as hearings. The same goes for a withdrawn calendar that comes back.
- When the cases don't fit, the interpreters' hours are only given as the reason if the cases would fit without them. The reason is then the first hearing that no slot suits, or else the shortest, and then earliest, run of slots that more hearings need than it holds.

### Publishing, drafts and quitting
- Opening a draft also says if the published calendar is out of date. A command that changes nothing doesn't repeat it.
- A draft has the cases, the morning, the interpreters' hours, the calendar even if it's withdrawn, the delays that it's then waiting for, whether the clerk has moved a case, and what was last published. It doesn't have `--out` or the `--cases` list. A draft that can't be read, isn't whole, breaks a rule, or is also the published file or the `--cases` list is refused at the start, and left as it is.
- A draft from before there were hours opens with none set, and one from before delays were kept opens with none waiting. An older draft's two spellings of one language, such as K'iche' and K’iche’, aren't merged on opening. They stay two languages until the clerk enters each case's language again. Either spelling then stands for the one that has hours, or if both do, for itself.
- If saving the draft fails, the change stands, the clerk is told, and the next change tries again. A piped run then ends with exit code 1, even if a later save works.
- At a terminal, it takes two quits in a row to leave with work that's neither published nor saved in a draft. Any line between them, even one that's blank, mistyped or abandoned by Ctrl-C, starts the count again. A changed morning doesn't count as work if there's no calendar, case or interpreter's hours, and a draft counts as saved even if its file has since been deleted.
