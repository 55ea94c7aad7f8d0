# Reviews

## 2027-01-07, at 135802f

Three small bugs. Nothing that I tried lost a saved change, missed a deadline, parted co-defendants or published without a yes.

### What I tried
- 1,500 random runs of about 70 commands, with delays, deadlines, hours, moves and severing, each reopened from its draft after every command. A separate checker found no broken rule, needless withdrawal, or move that was needless or unannounced. Each run printed the same without a draft.
- Full mornings built from a known best calendar, of 12 to 160 hearings.
- At a real terminal: Tab, a menu taller than the screen, pastes, odd answers and quitting.
- A draft cut at every byte, doubled, edited by hand, reached through links, named as another of the files, or open in two consoles. Some 8,400 odd characters in names, saved and read back. Odd minutes and `--cases` lists, and the program piped into itself.
- 5,000 cases with 36 interpreters' periods, published and delayed ten times, took a second.

### Bugs, worst first

**1. A curly apostrophe makes a second language, which ignores the interpreter's hours.** The last two `add` lines have ’ (U+2019), as a name pasted from a word processor does.

    interpreter K'iche' 10:00 11:00
    add A K'iche'
    add B K’iche’
    add B +K’iche’
    group

- Right: B is a K'iche' case, heard with A within 10:00-11:00, for one hour. The spec groups a language for one interpreter, and rule 11 of NOTES.md keeps it within the hours. At the least, the console should suggest the name that it knows.
- Seen: `"K’iche’" isn't a known language. For a new one, type +K’iche’.`, with no "Did you mean", and Tab offers nothing. Once the clerk does as told, B is heard at 09:00, before the interpreter comes, and two hours are booked under names that look alike. Q'anjob'al, also built in, is refused in the same way. A dash does the same to `+Serbo-Croatian`.

**2. Typing a co-defendant's whole number in the trade menu can trade another case.** At a terminal, enter these lines. Then type `CR-1` and Enter at `Trade places with which case?`

    morning 9:00 10:00 2
    add CR-7
    add CR-1
    add CR-12
    add CR-5
    join CR-7 CR-1
    group
    move CR-5 9:00

- Right: CR-1, which is in that slot, goes to 09:30 with CR-7. README.md says that typing a case number picks it in a menu.
- Seen: `CR-12 is now in the 09:30-10:00 slot.` The menu has only the first of a set of co-defendants. If no other number resembles the one typed, it finds nothing.

**3. One quit discards a changed morning, if there are no cases or hours yet.** At a terminal, with no draft, enter `morning 8:00 12:00`, `delay 30` and `quit`.

- Right: a warning. NOTES.md says that it takes two quits to leave with changes that are neither published nor saved.
- Seen: it leaves at once. Little is lost.

### For the owner to decide
These are gaps that README.md or NOTES.md names, and that could hurt a user.

- **A delay that withdraws the calendar brings back the ticket's own complaint** (the second open question in NOTES.md). Enter `morning 9:00 10:30 1`, `add A Spanish`, `add B Spanish`, `add C Korean`, `custody A 9:30`, `group`, `delay 30` and `custody A 12:00`. The calendar comes back as B, C, A, with the Spanish cases apart, and books 3 hours. With the last two commands swapped it's A, B, C, and 2 hours. Any case due at the end of the first slot leads here. Should it come back delayed, or the delay be refused?
- **Grouping books spare hours on far fewer than the thousand cases that you accepted.** The table is for full mornings in which one hour for each language would do, with some deadlines, co-defendants and interpreters' hours. Without those three, it was rare below 160 hearings. One usual morning of 27 cases got 7 hours for 6, and a day of 174 cases got 21 for 14. The program opened both of the better calendars as drafts. No grouping took over 0.1 s. Is this acceptable?

  | Hearings | Languages | Dockets with spare hours | Most spare hours |
  |-|-|-|-|
  | 24, in 3 hours | 6 | 5 of 4,000 | not recorded |
  | 48, in 4 hours | 10 | 13 of 300 | 1 |
  | 120, in 4 hours | 12 | 27 of 100 | 2 |
  | 160, in 8 hours | 14 | 94 of 100 | 7 |

- **Two consoles on one draft lose work without a word.** With both open, `add Y` in one and then `add X` in the other leaves a draft without Y. Should the second console be refused?
- **In a pipe, a question takes the next line even if it's a command.** After a move, `group` and then `add C` refuses `add C` as an answer, and C is never added. There is an error, and the exit code is 1.
