# Language Docket Grouper

A console for building a court's morning calendar. Cases in the same language are grouped so that few interpreter hours are booked, while co-defendants stay together and in-custody cases keep their deadlines.

## Running it

    stet build
    tmp/main

Type commands at the prompt. Tab completes commands, case numbers and languages from any letters in them, so `17` finds CR-107.

    morning 9:00 10:30 2
    add CR-101 Spanish
    add CR-102 Korean
    add CR-103 Spanish
    add CR-104 Korean
    add CR-105
    join CR-101 CR-102
    custody CR-103 9:30
    custody CR-105 9:45
    group

That prints:

    Morning calendar, 09:00-10:30

    09:00-09:30  interpreters: Spanish
      CR-103  Spanish  in custody, by 09:30
      CR-105  English  in custody, by 09:45
    09:30-10:00  interpreters: Korean, Spanish
      CR-101  Spanish  co-defendant in CR-101 et al.
      CR-102  Korean   co-defendant in CR-101 et al.
      CR-104  Korean
    10:00-10:30  open

    Interpreter blocks: 2 hours
      09:00-10:00  Spanish  1 hour
      09:30-10:30  Korean   1 hour

| Command | What it does |
|-|-|
| `add CASE [LANGUAGE]` | Adds a case. A language that isn't known needs a plus sign the first time, as in `+Zapotec`. |
| `language CASE LANGUAGE` | Changes its language. English needs no interpreter. |
| `join CASE CASE...`, `sever CASE` | Marks co-defendants, or parts one from the others. |
| `custody CASE TIME`, `release CASE` | Sets or clears an in-custody deadline, on the 24-hour clock. |
| `remove CASE`, `list` | Takes a case off the docket, or prints them all. |
| `morning [START END [N]]` | Prints or sets the morning's hours, with up to N hearings in each 30-minute slot. It starts as `9:00 12:00 4`. |
| `delay MINUTES` | Makes the morning start and end that much later, and takes the hearings along. |
| `interpreter [LANGUAGE START END]` | Sets the hours when a language's interpreter is available, or prints all that are set. `interpreter LANGUAGE any` clears them. |
| `group`, `show` | Makes the calendar, or prints it again. |
| `move [CASE [TIME]]` | Moves a case to the slot that starts at TIME. Menus ask for what you leave out, and Esc cancels. |
| `publish` | Shows the calendar, asks, and saves it to calendar.txt. |
| `help`, `quit` | Lists the commands, or leaves. |

A case is only heard in a slot that lies wholly within its interpreter's hours. **A language has one period,** so new hours replace the old, and an interpreter who leaves and comes back can't be entered. A block that would run past the end of the hours starts earlier, but never before they start.

When a change leaves a hearing needing a slot, the fewest other hearings move to make room, and among equal choices the one entered last gives way. If several need slots at once, it's the fewest for all of them together. Severing has its own order: the severed case moves if it can, then its former co-defendants, and only then others.

When the judge is late, `delay 30` gives the same calendar half an hour later, with your moves, whereas `morning 9:30 12:30` keeps the hearings at their clock times. Delays add up, and the morning has to end by 23:59. **Deadlines and interpreters' hours aren't delayed.** A hearing that would miss one gets another slot, and the calendar is withdrawn if the cases no longer fit. A withdrawn calendar comes back with the delay that withdrew it, and any since. To take those back, change the start with `morning` while it's withdrawn. Before grouping, `delay` does just what `morning` would.

Once you've published, a change that makes the calendar print differently, or withdraws it, ends with `The published calendar is out of date.` The file stays as it is until you publish again.

In a menu, use the arrow keys, or type a case number or the time that a slot starts. A whole number picks its case's hearing, in any spelling that the prompt accepts.

`--out FILE` publishes somewhere else. `--cases FILE` reads the day's case numbers, so that they complete after `add`, and `list` and `publish` name any that you've left out. The first word of each line is a number, and blank lines are skipped.

`--draft FILE` keeps your work in FILE after every change, so that closing the terminal loses nothing and one quit leaves. Give the same FILE next time to carry on. **A draft serves one console at a time:** nothing stops a second one from opening it, and they would overwrite each other's changes. Without `--draft`, nothing is kept.

Commands can also be piped in. A menu then takes a line's number, or else a case's, on the next line, and a question takes `y` or `n`. The exit code is 1 if a piped command was refused or couldn't be saved, and 2 if an option, the draft or the input can't be used.

## How sure it is

The proofs start once a command's words have been read, and stop before anything is printed. They rely on Stet's libraries, and on memory not running out.

Proved:
- **The docket.** Adding, removing, joining or severing a case, or setting its language or deadline, makes that change to the cases named, and no other. A new case has a hearing of its own and no deadline, and no number is on the docket twice. No other command changes the docket. The step that severs a case changes nothing if it has no co-defendants.
- **Interpreters' hours.** Setting or clearing one language's hours leaves the others alone, and no other command changes any.
- **The calendar.** Every calendar gives each case one slot in the morning, has co-defendants in one slot, ends each in-custody case's slot by its deadline, keeps each case's whole slot within its interpreter's hours, and overfills no slot. One that hasn't been withdrawn has the present cases, morning and hours.
- **Finding one.** The search always ends, never crashes, and finds a calendar whenever there is one. So a calendar is withdrawn just while the cases can't fit.
- **Staying put.** If a severed case fits in a slot with room, no other case moves. When an interpreter's hours change, or `morning` keeps the start or moves it by whole half-hours, and the cases whose slots are still there could all keep their times, they do. Both are proved of the step that adjusts a calendar that isn't withdrawn. That these commands take that step, and move nobody afterwards, is only tested.
- **Delays.** A delay is refused if the morning would end after 23:59. Otherwise the morning starts and ends that much later. The docket, the interpreters' hours and the limit on hearings in a slot stay as they were. If the calendar isn't withdrawn, and every case can be heard that much later without breaking a rule, every case is. While it's withdrawn, delays add up, and no change loses one but a new start from `morning`. When a change to a case, other than severing, brings it back, and the cases whose slots are still there could all have their old times plus those delays, they do. These last two are proved of the steps that the commands take, and the second assumes that no draft was edited by hand.
- **Moves.** A move that's made puts the chosen case in the chosen slot. It moves nothing else but that case's co-defendants and, if the slot is full, one hearing that takes the case's old slot. Once it's settled which cases would move, the move is refused only if that breaks a rule or overfills a slot.
- **Refusals.** A move that's canceled, or any command that's refused, leaves the cases, the morning, the hours and the calendar as they were.
- **Interpreters.** Every case that needs an interpreter has a booking in its language that covers its slot, even if its block starts earlier so as to end in time. No fewer hours could serve the cases in the slots that they have. A block never starts before its interpreter's hours, and only runs past them if it starts when they do.
- **Publishing.** Only `publish` and saving the draft change a file. `publish` saves the current calendar's text, and only after its question was confirmed.
- **Drafts.** A save writes the present work to the draft's own file, and only after checking that this isn't another file that the console uses. What it writes reads back as the same cases, morning, hours, calendar, waiting delays, moves and last published calendar, so long as the numbers, languages and hours are ones that could be entered. Whatever a file holds, a calendar that's opened from it keeps the rules under "The calendar", which are checked on every opening.

Only tested:
- Reading commands, case numbers, the day's list, times, minutes, languages and answers, including what counts as a yes and what a menu's choice stands for, completion, and which spellings are the same number or language. Two spellings that aren't recognized as one, such as with and without an accent, are two languages to every rule above.
- That `morning`, `interpreter`, `group`, `move` and `publish` go ahead when they should, and with what was typed.
- That a yes takes all of a case's co-defendants along and a full slot offers a trade, so that a move that could be made isn't refused.
- All that's printed: the calendar's text, the reason for a refusal or for cases that don't fit, and telling the clerk which cases moved.
- That a block starts no earlier than it has to, and that blocks that then touch are printed as one.
- That no hearing moves without need after any other change, or when anything else brings a withdrawn calendar back. That the fewest hearings give way if some have to, and which ones, which is compared with every possible calendar on a sample of small dockets. Where they go.
- That the other hearings keep their places in the morning when a delay clashes with a deadline or an interpreter's hours.
- That a delay does just what `morning` would before grouping.
- Saying when the published calendar is out of date.
- That each change is saved before the next command, that the console carries on from a draft that it has read, and that whatever is typed can be read from one again.
- Telling whether two names are one file, and refusing a draft that isn't whole.
- How well the cases are grouped. The search finds the fewest hours on a sample of small dockets, but doesn't promise to, and spare hours grow with the docket. In trials of full calendars it rarely booked any for 24 hearings, often an hour or two for 120, and up to 7 on top of the 14 needed for 160.
- The questions and warnings before grouping again or quitting.
- That a crash while publishing or saving leaves the old file or the new one.

Random runs of commands, on up to five cases, with delays, and a morning and interpreters' hours that change, are compared after every step with a plain model in src/model.tests. Some are killed along the way, and opened again from a draft. The longer proofs are in src/proofs/.
