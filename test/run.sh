#!/bin/sh
# Pipes a morning's commands to the built program, $PROGRAM. It runs in an empty folder.
set -eu

cat > commands <<'END'
morning 9:00 10:30 2
add CR-101 Spanish
add CR-102 Korean
add CR-103 Spanish
add CR-104 Korean
add CR-105
join CR-101 CR-102
custody CR-103 9:30
custody CR-105 9:45
group
move CR-103 10:00
publish
y
END

cat > expected <<'END'
Morning calendar, 09:00-10:30

09:00-09:30  interpreters: Spanish
  CR-103  Spanish  in custody, by 09:30
  CR-105  English  in custody, by 09:45
09:30-10:00  interpreters: Korean, Spanish
  CR-101  Spanish  co-defendant in CR-101 et al.
  CR-102  Korean   co-defendant in CR-101 et al.
  CR-104  Korean
10:00-10:30  open

Interpreter blocks: 2 hours
  09:00-10:00  Spanish  1 hour
  09:30-10:30  Korean   1 hour
END

# The move is refused, which gives exit code 1, and the calendar is published without it.
mkdir published
echo CR-106 > today.txt
code=0
"$PROGRAM" --cases today.txt --out published/monday.txt < commands > out 2> err || code=$?
[ "$code" -eq 1 ]
grep -qF 'Refused: CR-103 is in custody' err
grep -qF 'not added: CR-106' out
diff expected published/monday.txt

"$PROGRAM" --help | grep -q usage
