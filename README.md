# Language Docket Grouper

This program helps a court clerk build the morning calendar. Interpreters are booked by the hour, so it puts cases that need the same language close together. It always keeps co-defendants in one slot, and has each in-custody case heard by its deadline. You type commands at a prompt, and it publishes the calendar as a text file.

## Your first calendar

Build the program in this folder, and start it:

    stet build
    tmp/main

Type these commands at the prompt. They set a morning from 9:00 to 10:30 with two hearings in each half-hour slot, add five cases, mark two as co-defendants and two as in custody, and ask for a calendar.

    morning 9:00 10:30 2
    add CR-101 Spanish
    add CR-102 Korean
    add CR-103 Spanish
    add CR-104 Korean
    add CR-105
    join CR-101 CR-102
    custody CR-103 9:30
    custody CR-105 9:45
    group

The program answers each command, and its answer to `group` is the calendar:

    Morning calendar, 09:00-10:30

    09:00-09:30  interpreters: Spanish
      CR-103  Spanish  in custody, by 09:30
      CR-105  English  in custody, by 09:45
    09:30-10:00  interpreters: Korean, Spanish
      CR-101  Spanish  co-defendant in CR-101 et al.
      CR-102  Korean   co-defendant in CR-101 et al.
      CR-104  Korean
    10:00-10:30  open

    Interpreter blocks: 2 hours
      09:00-10:00  Spanish  1 hour
      09:30-10:30  Korean   1 hour

A *hearing* is one case, or all of a set of co-defendants, so the 09:30 slot has two hearings. The *blocks* are the hours to book each interpreter for.

Now type `publish`. The program shows the calendar again, and asks before it saves it. Answer `y`, and then type `quit`:

    publish
    y
    quit

The calendar is now in calendar.txt.

## Commands

Tab completes commands, case numbers and languages from any letters in them, so `17` finds CR-107. Times are on the 24-hour clock.

| Command | What it does |
|-|-|
| `add CASE [LANGUAGE]` | Adds a case. A language that isn't known needs a plus sign the first time, as in `+Zapotec`. |
| `language CASE LANGUAGE` | Changes a case's language. English needs no interpreter. |
| `join CASE CASE...`, `sever CASE` | Marks co-defendants, or parts one from the others. |
| `custody CASE TIME`, `release CASE` | Sets or clears an in-custody deadline. |
| `remove CASE`, `list` | Takes a case off the docket, or prints them all. |
| `morning [START END [N]]` | Prints or sets the morning's hours, with up to N hearings in each 30-minute slot. It starts as `9:00 12:00 4`. |
| `delay MINUTES` | Makes the morning start and end that much later, and takes the hearings along. |
| `interpreter [LANGUAGE START END]` | Sets the hours when a language's interpreter is available, or prints all that are set. `interpreter LANGUAGE any` clears them. |
| `group`, `show` | Makes the calendar, or prints it again. |
| `move [CASE [TIME]]` | Moves a case to the slot that starts at TIME. Menus ask for what you leave out. |
| `publish` | Shows the calendar, asks, and saves it to calendar.txt. |
| `help`, `quit` | Lists the commands, or leaves. |

You can start the program with these options:

| Option | What it does |
|-|-|
| `--draft FILE` | Keeps your work in FILE after every change, so that closing the terminal loses nothing. Give the same FILE next time to carry on. Without it, nothing is kept between runs. |
| `--out FILE` | Publishes to FILE, and not to calendar.txt. |
| `--cases FILE` | Reads the day's case numbers, so that they complete after `add`, and `list` and `publish` name any that you've left out. The first word of each line is a number, and blank lines are skipped. |

## As the morning changes

**Moving a case.** `move CR-104 10:00` moves that case, and `move` alone opens a menu. In a menu, use the arrow keys, or type a case number or the time that a slot starts, and press Enter. Esc cancels. If the case has co-defendants, the program offers to move them all, and refuses the move if you say no. If the slot is full, you pick a hearing to trade places with. A move that would break a rule for either hearing is refused. Grouping again asks first if it would undo your moves.

**Changing the cases.** You don't have to group again after a change to the cases, the morning or an interpreter's hours. The program adjusts the calendar, moves the fewest other hearings that will make room, and tells you which cases moved. After `sever`, it tries the severed case first, and then its former co-defendants.

**When the cases don't fit.** The change is still recorded, but the calendar is *withdrawn*, and the program says why. You can't show, change or publish the calendar until the cases fit again, and then it comes back by itself.

**When an interpreter has limited hours.** After `interpreter Korean 10:00 12:00`, a Korean case is only heard in a slot that lies wholly within those hours. A language has one period, so new hours replace the old, and you can't enter an interpreter who leaves and comes back.

**When the judge is late.** `delay 30` gives you the same calendar half an hour later, with your moves, whereas `morning 9:30 12:30` keeps the hearings at their clock times. Delays add up, and the morning has to end by 23:59. Deadlines and interpreters' hours aren't delayed, so a hearing that would miss one gets another slot. Before grouping, `delay` does just what `morning` would.

A withdrawn calendar comes back with the delay that withdrew it, and any since. To take those back, change the start with `morning` while it's withdrawn.

**After you publish.** Each change that leaves the calendar printing differently from the one that you published, or leaves it withdrawn, ends with `The published calendar is out of date.` The file stays as it is until you publish again.

**Leaving.** At a terminal, if your work is neither published nor saved in a draft, the first `quit` warns you, and a second one leaves.

## Piping commands in

The program also reads commands from a pipe or a file, as in `tmp/main < commands.txt`. A question then takes `y` or `n` on the next line. A menu takes the number of one of its lines, or else a case's number.

The exit code is 1 if a piped command was refused or couldn't be saved. It's 2 if an option, the draft or the input can't be used.

## Limits

- Publishing from a draft without its usual `--out` goes to calendar.txt. That leaves the first file stale, with no warning.
- A draft serves one console. Nothing stops a second one from opening it, and they would overwrite each other's changes. If its file is deleted while the console is open, one quit loses the work.
- With no cases or interpreters' hours, one quit discards a changed morning.
- In a paste, the soft line breaks U+000B and U+2028 don't end a command.
- A `--cases` list that isn't UTF-8, or has a left-to-right mark (U+200E), is refused whole. So is a command with U+200E.
- In a pipe, a question takes the next line, even if it's a command.
- At a terminal, piping the output, as to `tee`, can garble the screen.

NOTES.md has the finer rules, such as which hearing gives way in a tie.

## What is proved

Stet's prover checks the statements below for every possible input. The proofs start once a command's words have been read, and stop before anything is printed. They rely on Stet's libraries, and on memory not running out.

- **The docket.** Adding, removing, joining or severing a case, or setting its language or deadline, makes that change to the cases named, and no other. A new case has a hearing of its own and no deadline, and no number is on the docket twice. No other command changes the docket. The step that severs a case changes nothing if it has no co-defendants.
- **Interpreters' hours.** Setting or clearing one language's hours leaves the others alone, and no other command changes any.
- **The calendar.** Every calendar gives each case one slot in the morning, has co-defendants in one slot, ends each in-custody case's slot by its deadline, keeps each case's whole slot within its interpreter's hours, and overfills no slot. One that hasn't been withdrawn has the present cases, morning and hours.
- **Finding one.** The search always ends, never crashes, and finds a calendar whenever there is one. So a calendar is withdrawn just while the cases can't fit.
- **Staying put.** If a severed case fits in a slot with room, no other case moves. When an interpreter's hours change, or `morning` keeps the start or moves it by whole half-hours, and the cases whose slots are still there could all keep their times, they do. Both are proved of the step that adjusts a calendar that isn't withdrawn. That these commands take that step, and move nobody afterwards, is only tested.
- **Delays.** A delay is refused if the morning would end after 23:59. Otherwise the morning starts and ends that much later. The docket, the interpreters' hours and the limit on hearings in a slot stay as they were. If the calendar isn't withdrawn, and every case can be heard that much later without breaking a rule, every case is. While it's withdrawn, delays add up, and no change loses one but a new start from `morning`. When a change to a case, other than severing, brings it back, and the cases whose slots are still there could all have their old times plus those delays, they do. These last two are proved of the steps that the commands take, and the second assumes that no draft was edited by hand.
- **Moves.** A move that's made puts the chosen case in the chosen slot. It moves nothing else but that case's co-defendants and, if the slot is full, one hearing that takes the case's old slot. Once it's settled which cases would move, the move is refused only if that breaks a rule or overfills a slot.
- **Refusals.** A move that's canceled, or any command that's refused, leaves the cases, the morning, the hours and the calendar as they were.
- **Interpreters.** Every case that needs an interpreter has a booking in its language that covers its slot, even if its block starts earlier so as to end in time. No fewer hours could serve the cases in the slots that they have. A block never starts before its interpreter's hours, and only runs past them if it starts when they do.
- **Publishing.** Only `publish` and saving the draft change a file. `publish` saves the current calendar's text, and only after its question was confirmed.
- **Drafts.** A save writes the present work to the draft's own file, and only after checking that this isn't another file that the console uses. What it writes reads back as the same cases, morning, hours, calendar, waiting delays, moves and last published calendar, so long as the numbers, languages and hours are ones that could be entered. Whatever a file holds, a calendar that's opened from it keeps the rules under "The calendar", which are checked on every opening.

## What is only tested

Tests try the following on examples and on generated inputs, but nothing proves them.

- **Reading.** Commands, case numbers, the day's list, times, minutes, languages and answers are read and completed correctly. That includes what counts as a yes, what a menu's choice stands for, and which spellings are the same number or language. Two spellings that aren't recognized as one, such as with and without an accent, are two languages to every proved rule.
- **Going ahead.** `morning`, `interpreter`, `group`, `move` and `publish` go ahead when they should, and with what was typed. A yes takes all of a case's co-defendants along and a full slot offers a trade, so a move that could be made isn't refused.
- **Printing.** The calendar's text is right, and so are the reasons for a refusal or for cases that don't fit. The clerk is told which cases moved, and when the published calendar is out of date. The questions and warnings before grouping again or quitting appear when they should.
- **Blocks.** A block starts no earlier than it has to, and blocks that then touch are printed as one.
- **Making room.** No hearing moves without need, even after the changes that the proofs above leave out, or when one of those brings a withdrawn calendar back. If some hearings have to give way, the fewest do, and they go where they should. Which ones give way is compared with every possible calendar on a sample of small dockets.
- **Delays.** When a delay clashes with a deadline or an interpreter's hours, the other hearings keep their places in the morning. Before grouping, a delay does just what `morning` would.
- **Drafts.** Each change is saved before the next command, the console carries on from a draft that it has read, and whatever is typed can be read from one again. The program can tell whether two names are one file, and refuses a draft that isn't whole.
- **Crashes.** A crash while publishing or saving leaves the old file or the new one.
- **Good grouping.** The search finds the fewest hours on a sample of small dockets, but doesn't promise to, and spare hours grow with the docket. In trials of full calendars it rarely booked any for 24 hearings, often an hour or two for 120, and up to 7 on top of the 14 needed for 160.

Random runs of commands, on up to five cases, are also compared after every step with a plain model of the console. They include delays and changes to the morning and the interpreters' hours, and some are killed along the way and opened again from a draft.

## Working on the program

SPEC.md is the owner's brief. `stet test --scripts` runs the tests, and `stet prove` checks the proofs. The tests that run the whole program are in src/main.tests and src/end_to_end/, which has a file for each subject and the model. The longer proofs are in src/proofs/.
