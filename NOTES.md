# Notes

## Open questions
- Should opening an older draft merge two spellings of one language, such as K'iche' and K’iche’? That could move hearings or drop one spelling's hours unasked, so for now they stay two languages until the clerk enters each case's language again. Either spelling then stands for the one that has hours, or if both do, for itself.

## Rules that must always hold
1. Every case appears in exactly one slot.
2. Co-defendants are heard in one slot.
3. Each slot has an interpreter booked for every language that its cases need.
4. Each in-custody case is heard before its deadline.
5. A move that would break a rule is refused, and the calendar stays as it was.
6. The calendar is never out of date: it has the cases as they stand now.
7. Nothing is published unless the clerk has said yes.
8. A draft that's opened again has every change that was saved, and its calendar keeps every rule.
9. Saving a draft never touches another file.
10. If a severed case fits in a slot with room, no other case moves.
11. No case is ever on the calendar at a time when its interpreter isn't available.
12. The calendar is withdrawn only when no calendar could keep every rule.
13. A delay that's refused changes nothing.
14. Once a delay is accepted, the calendar that's shown, published or opened from a draft has the later morning.
15. Accepted delays are never lost because the calendar was withdrawn, unless `morning` changed the start meanwhile.
16. Making room for one hearing moves no more hearings than it has to, apart from severing's own order.

## Other rules
- A slot is 30 minutes. The morning runs from 9:00 to 12:00 with four hearings in a slot, until the clerk says otherwise. Co-defendants count as one hearing, however many they are.
- A case may be called at any time in its slot, so the slot has to *end* by the deadline. A deadline of 10:00 allows the 9:30 slot, and one of 9:59 doesn't. A deadline is a time on the calendar's own day.
- A co-defendant can't be moved alone. The console offers to move them all, and refuses the move if the clerk says no.
- A case needs at most one language. A case number is any one word, and is kept in capitals. Wherever it's read, any dash or minus sign in it is a hyphen.
- Characters that can't be seen, such as a zero-width space, are left out of what's typed or on the `--cases` list. Control characters are refused.
- Wherever a language is typed or completed, with or without a plus sign, capitals don't count, ’, ‘ and ʼ match ', and any dash matches a hyphen. A new language keeps its first spelling.
- A co-defendant's co-defendants are all heard together.
- A case's whole slot lies within its interpreter's hours, which needn't line up with the slots or the morning. Co-defendants need one slot that suits all of their languages and deadlines.
- Hours can be set for any language but English, with or without a case in it, and stay until they're cleared. A language that has hours is known. `interpreter` lists them alphabetically, whatever their capitals and accents.
- `interpreter` answers an unknown name that ends in a time with its usage, even after a plus sign, since that's one time too many.
- A booked hour may start with any slot, and may run past the end of the morning. A block that would run past its interpreter's END starts just enough earlier to end then, even before the morning, but never before START, so it may still run over. Blocks that touch are printed as one, and are listed by their printed start.
- Grouping prefers fewer interpreter hours, then each language closer together, then earlier slots. The same cases, entered in the same order, get the same calendar. A few spare hours on a thousand cases are acceptable.
- Grouping again asks first if it would undo the clerk's moves.
- A move to a full slot trades places with a hearing that the clerk picks. The rules apply to both. No trade is offered if the moved hearing itself would be late or outside its interpreters' hours.
- In a menu, a case's whole number is never taken for part of another, so it finds nothing to trade with if that case is in another slot. Where a menu's lines are numbered, a line's number comes before a case's that's the same.
- A change to the cases, the morning or an interpreter's hours adjusts the calendar, and says which cases moved. A hearing keeps its clock time unless that slot is now too late, outside its interpreters' hours, gone, too full, or needed by a hearing that can't otherwise be heard. It's then placed as a new case would be.
- Severing a case that has no co-defendants prints its line, and changes nothing.
- When severing overfills a slot, only the severed case moves, and it's placed as a new case would be. If no slot with room meets its deadline and its interpreter's hours, only its former co-defendants move. Other hearings move only if that's impossible too, and then as few as can. The parted cases then stay unless moving spares other cases, which are counted one by one and not as hearings. The same goes for a withdrawn calendar that comes back.
- When any other change leaves hearings needing slots, the fewest others move, counted over all of them together. Among equal choices, the hearing that was entered last gives way. If several have to, two choices are compared by the earliest entered hearing that only one of them moves, and that hearing stays.
- If `morning` changes the start by something other than whole half-hours, the slots shift with it. A withdrawn calendar that comes back is compared with the morning that it last had, plus the delays that it's waiting for. The console names each case whose time differs from the one last shown.
- After a delay, a hearing keeps its place in the morning, and not its clock time. Deadlines and interpreters' hours stay as they are, so it's placed as a new case would be if that place is now too late, outside its interpreters' hours, or needed by a hearing that can't otherwise be heard. A case that ends up at its old time isn't mentioned.
- A delay's minutes may have leading zeros. However many digits they have, too many minutes are refused for ending the morning after 23:59.
- A change is recorded even if the cases then don't fit. The calendar is withdrawn, and can't be shown, changed or published, until they fit again.
- The interpreters' hours are only given as the reason if the cases would fit without them. The reason is then the first hearing that no slot suits, or else the shortest, and then earliest, run of slots that more hearings need than it holds.
- A case that's on the `--cases` list but wasn't added doesn't stop publishing, and one that isn't on it can still be added.
- Publishing saves the calendar as a text file. Nothing else touches that file, even a change that withdraws the calendar.
- Once something has been published, each change that leaves the calendar withdrawn, or printing differently from the one last published, ends with `The published calendar is out of date.` So does opening such a draft. A command that changes nothing doesn't repeat it.
- With `--draft`, each change is saved before the next command is read, and a crash leaves the old draft or the new one. Without it, nothing is kept between runs.
- A draft has the cases, the morning, the interpreters' hours, the calendar even if it's withdrawn, the delays that it's then waiting for, whether the clerk has moved a case, and what was last published. It doesn't have `--out` or the `--cases` list, so what was last published counts even if it went to another file. One from before there were hours opens with none set, and one from before delays were kept opens with none waiting.
- A draft that can't be read, isn't whole, breaks a rule, or is also the published file or the `--cases` list is refused at the start, and left as it is.
- If saving fails, the change stands, the clerk is told, and the next change tries again. A piped run then ends with exit code 1, even if a later save works.
- At a terminal, it takes two quits in a row to leave with changes that are neither published nor saved in a draft. Any line between them, even one that's blank, mistyped or abandoned by Ctrl-C, starts the count again.
- Each line of a paste is a command.
