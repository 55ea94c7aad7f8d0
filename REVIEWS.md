# Reviews

## 2027-01-07, at 135802f

Three small bugs. Nothing that I tried lost a saved change, missed a deadline, parted co-defendants or published without a yes.

### What I tried
- 1,500 random runs of about 70 commands, with delays, deadlines, hours, moves and severing, each reopened from its draft after every command. A separate checker found no broken rule, needless withdrawal, or move that was needless or unannounced. Each run printed the same without a draft.
- Full mornings built from a known best calendar, of 12 to 160 hearings.
- At a real terminal: Tab, a menu taller than the screen, pastes, odd answers and quitting.
- A draft cut at every byte, doubled, edited by hand, reached through links, named as another of the files, or open in two consoles. Some 8,400 odd characters in names, saved and read back. Odd minutes and `--cases` lists, and the program piped into itself.
- 5,000 cases with 36 interpreters' periods, published and delayed ten times, took a second.

### Bugs, worst first

**1. A curly apostrophe makes a second language, which ignores the interpreter's hours.** The last two `add` lines have ’ (U+2019), as a name pasted from a word processor does.

    interpreter K'iche' 10:00 11:00
    add A K'iche'
    add B K’iche’
    add B +K’iche’
    group

- Right: B is a K'iche' case, heard with A within 10:00-11:00, for one hour. The spec groups a language for one interpreter, and rule 11 of NOTES.md keeps it within the hours. At the least, the console should suggest the name that it knows.
- Seen: `"K’iche’" isn't a known language. For a new one, type +K’iche’.`, with no "Did you mean", and Tab offers nothing. Once the clerk does as told, B is heard at 09:00, before the interpreter comes, and two hours are booked under names that look alike. Q'anjob'al, also built in, is refused in the same way. A dash does the same to `+Serbo-Croatian`.

**2. Typing a co-defendant's whole number in the trade menu can trade another case.** At a terminal, enter these lines. Then type `CR-1` and Enter at `Trade places with which case?`

    morning 9:00 10:00 2
    add CR-7
    add CR-1
    add CR-12
    add CR-5
    join CR-7 CR-1
    group
    move CR-5 9:00

- Right: CR-1, which is in that slot, goes to 09:30 with CR-7. README.md says that typing a case number picks it in a menu.
- Seen: `CR-12 is now in the 09:30-10:00 slot.` The menu has only the first of a set of co-defendants. If no other number resembles the one typed, it finds nothing.

**3. One quit discards a changed morning, if there are no cases or hours yet.** At a terminal, with no draft, enter `morning 8:00 12:00`, `delay 30` and `quit`.

- Right: a warning. NOTES.md says that it takes two quits to leave with changes that are neither published nor saved.
- Seen: it leaves at once. Little is lost.

### For the owner to decide
These are gaps that README.md or NOTES.md names, and that could hurt a user.

- **A delay that withdraws the calendar brings back the ticket's own complaint** (the second open question in NOTES.md). Enter `morning 9:00 10:30 1`, `add A Spanish`, `add B Spanish`, `add C Korean`, `custody A 9:30`, `group`, `delay 30` and `custody A 12:00`. The calendar comes back as B, C, A, with the Spanish cases apart, and books 3 hours. With the last two commands swapped it's A, B, C, and 2 hours. Any case due at the end of the first slot leads here. Should it come back delayed, or the delay be refused?
- **Grouping books spare hours on far fewer than the thousand cases that you accepted.** The table is for full mornings in which one hour for each language would do, with some deadlines, co-defendants and interpreters' hours. Without those three, it was rare below 160 hearings. One usual morning of 27 cases got 7 hours for 6, and a day of 174 cases got 21 for 14. The program opened both of the better calendars as drafts. No grouping took over 0.1 s. Is this acceptable?

  | Hearings | Languages | Dockets with spare hours | Most spare hours |
  |-|-|-|-|
  | 24, in 3 hours | 6 | 5 of 4,000 | not recorded |
  | 48, in 4 hours | 10 | 13 of 300 | 1 |
  | 120, in 4 hours | 12 | 27 of 100 | 2 |
  | 160, in 8 hours | 14 | 94 of 100 | 7 |

- **Two consoles on one draft lose work without a word.** With both open, `add Y` in one and then `add X` in the other leaves a draft without Y. Should the second console be refused?
- **In a pipe, a question takes the next line even if it's a command.** After a move, `group` and then `add C` refuses `add C` as an answer, and C is never added. There is an error, and the exit code is 1.

## 2027-01-07, at 5c56a91

A second look, where the first didn't. Five bugs, of which only the first changes when a case is heard. None missed a deadline, parted co-defendants or published without a yes. The bugs and questions above still stand, since the code is the same.

### What I tried
- 2,131 usual mornings of 16 to 22 cases, each with one new deadline, period or delay, against the fewest moves that would do.
- 8,000 dockets of up to seven hearings, some at either end of the day, against every possible calendar. The hours, the closeness of each language, the printed blocks and the reasons that blame an interpreter's hours were all right. One missed the earliest slots, which isn't promised.
- At a real terminal: 27 half-typed lines with Tab, typing ahead of a question, pastes from documents, Ctrl-Z, resizing during a menu, and output sent elsewhere.
- Publishing to a folder, a pipe, a link and a full disk. 150 kills while saving and publishing, which all left whole files. 200 drafts whose names mix accents, joiners and ligatures, which all read back.
- Changes after grouping. Adding 3,000 cases one by one took 7 s in all, and 1,000 took 2.5 s with a draft and a published calendar.

### Bugs, worst first

**1. Making room for one hearing can move a chain of others, where one move would do.**

    morning 9:00 10:30 2
    add A
    add B
    add C
    add D
    custody B 10:00
    group
    add E
    custody E 9:30

- Right: E takes 09:00, A goes to 10:00, and nobody else moves. NOTES.md has a hearing keep its time unless it's "needed by a hearing that can't otherwise be heard", and nobody needs D's. The program gives this very answer for the same calendar and deadlines if C and D were entered first, and moved to 09:30 by hand.
- Seen: B, who is in custody, is put back to 09:30, and that pushes D to 10:00. The moves are announced, and every deadline is kept.
- It grows. Add C1 to C20 to the usual morning, and `group`. Make C4, C8, C12 and C16 due at 10:00, 10:30, 11:00 and 11:30. Then `add X` and `custody X 9:30` move all four to their last possible slots, and C20 too, where moving C3 alone would do.
- Of 1,352 random changes that moved anyone, 100 moved more cases than they had to, by up to two. New hours and delays do it too.
- "The hearing that was entered last gives way" could be read as choosing B, but it's only for when deadlines don't decide. If the owner does want this, NOTES.md should say so.

**2. Severing a case that has no co-defendants makes the published calendar out of date.** Enter `add A`, `add B`, `group`, `publish`, `y` and `sever A`.

- Right: nothing changes, since there's nobody to part A from.
- Seen: `The published calendar is out of date.`, and `show` now lists B before A. Each further `sever A` says it again, though NOTES.md says that a command that changes nothing doesn't.

**3. A paste with soft line breaks is shown as several lines, but run as one.** At a terminal, paste `add A +Zapotec` and `add B Korean` with U+000B or U+2028 between them, and press Enter.

- Right: two cases, as NOTES.md has each line of a paste as a command. The prompt shows two lines, and the `--cases` list takes both characters as line breaks.
- Seen: one case, `A  Zapotec add B Korean`, and no error. With `Spanish` for `+Zapotec`, neither is added, and the console says to type `+Spanish add B Korean`.

**4. A menu doesn't leave out characters that can't be seen.** At a terminal, enter `add CR-1`, `add CR-2`, `group` and `move`. Paste `CR-2` with a zero-width space (U+200B) after it.

- Right: CR-2 is found, as NOTES.md says, and as it is when the same text is pasted into `move CR-2 9:30`.
- Seen: no match, and nothing to pick. A no-break space does the same, and so does typing `Cr-2`.

**5. Keeping a log garbles the calendar on the screen.** At a terminal, run `tmp/main | tee log`, add two cases, and enter `group`, `list` and `show`.

- Right: each line starts at the left.
- Seen: in each of three runs, some replies came out as a staircase, with each line starting where the last one ended. Which replies do so varies.

### For the owner to decide
- **Forgetting `--out` once leaves the court's file stale, with the warning gone** (NOTES.md names this gap). With `--draft d --out court.txt`, enter `add A Mam`, `group`, `publish` and `y`. Open it with `--draft d` alone, and enter `delay 30`, `publish` and `y`, which goes to calendar.txt, as the question says. Opened with both options again, it gives no warning, and court.txt still starts at 09:00. Should a draft remember where it published?
- **One odd character in a title refuses the whole `--cases` list,** though titles are ignored. It may be the ñ of `CR-1 Muñoz` saved as Windows-1252, or an unseen left-to-right mark (U+200E), as comes with Arabic or Hebrew names. The error is `the list of cases isn't plain text`, with no line. A command with that mark is refused too. Should the mark be left out as other unseen characters are, and the error name the line?
- **If the draft's file is deleted while the console is open, one quit leaves without a warning,** and the work is gone. Should quitting check that the file is still there?
