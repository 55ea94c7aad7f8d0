#!/bin/sh
# Groups and publishes far more cases than a court hears in a morning, over the longest day.
set -eu

count=5000
awk -v count="$count" 'BEGIN {
  print "morning 0:00 23:30 100"
  for (n = 1; n <= count; n++) {
    print "add CR-" n " +Language" n % 40
    if (n % 10 == 0) print "join CR-" n " CR-" n - 1
    if (n % 7 == 0) print "custody CR-" n " " 1 + n % 23 ":00"
  }
  print "group"
  print "add CR-LATE Thai"
  print "publish"
  print "y"
}' > commands

"$PROGRAM" < commands > out

awk '/^  CR-/ { print $1 }' calendar.txt > listed
[ "$(wc -l < listed)" -eq $((count + 1)) ]
[ "$(sort -u listed | wc -l)" -eq $((count + 1)) ]

# No in-custody case is in a slot that ends after its deadline.
awk '/^[0-9]/ { end = substr($1, 7) } /in custody/ && end > $NF { exit 1 }' calendar.txt

# Co-defendants share a slot, whose heading has each case's language and which holds 100 hearings.
awk '
  /^Interpreter blocks/ { exit }
  /^[0-9]/ { slot = $1; heading = $0 ","; hearings = 0 }
  /^  CR-/ {
    party = $3 == "co-defendant" ? $5 : $1
    if (!(party in slots)) { slots[party] = slot; hearings++ }
    if (slots[party] != slot || hearings > 100 || !index(heading, " " $2 ",")) exit 1
  }
' calendar.txt
[ "$(grep -c co-defendant calendar.txt)" -eq $((count / 10 * 2)) ]

# With a draft, the same commands print the same, and the work opens again with nobody moved.
mv calendar.txt first.txt
"$PROGRAM" --draft day.draft < commands | cmp - out
printf 'sever CR-10\njoin CR-9 CR-10\nshow\n' | "$PROGRAM" --draft day.draft > reopened
[ "$(head -n 1 reopened)" = 'Opened day.draft: 5,001 cases.' ]
[ "$(grep 'is now in' reopened | grep -cv '^CR-10 ')" -eq 0 ]
sed -n '/^Morning calendar/,$p' reopened | cmp - first.txt

# Each language gets a period that starts in another slot, both before and after it's grouped.
awk -v count="$count" '
  function clock(minute) { return sprintf("%02d:%02d", minute / 60, minute % 60) }
  function hours(n, early) {
    print "interpreter +Language" n " " clock(30 * n + early) " " clock(30 * n + 230)
  }
  BEGIN {
    print "morning 0:00 23:30 110"
    for (n = 0; n < 40; n++) hours(n, 0)
    for (n = 1; n <= count; n++) {
      print "add CR-" n " Language" n % 40
      if (n % 10 == 5) print "join CR-" n " CR-" n - 1
    }
    print "group"
    for (n = 0; n < 40; n++) hours(n, 40)
    print "publish"
    print "y"
  }
' > commands

rm calendar.txt
"$PROGRAM" < commands > out
grep -q 'is now in' out
[ "$(grep -c '^  CR-' calendar.txt)" -eq "$count" ]

# No case is in a slot that starts before its interpreter comes, or ends after they leave.
awk '
  /^[0-9]/ { start = 60 * substr($1, 1, 2) + substr($1, 4, 2) }
  /^  CR-/ { n = substr($2, 9); if (start < 30 * n + 40 || start + 30 > 30 * n + 230) exit 1 }
' calendar.txt

# Prints each case of the published calendar with its slot's position, and then the slot's start.
places() {
  awk '/^[0-9]/ { slot++; start = substr($1, 1, 5) } /^  CR-/ { print $1, slot, start }' calendar.txt
}

# Delays that add up to an hour leave every case in its place.
awk -v count="$count" 'BEGIN {
  print "morning 0:00 22:00 120"
  for (n = 1; n <= count; n++) print "add CR-" n " +Language" n % 40
  print "group"
  print "publish"
  print "y"
}' > commands

"$PROGRAM" < commands > out
places | awk '{ printf "%s %d %02d:%s\n", $1, $2, substr($3, 1, 2) + 1, substr($3, 4) }' > expected
printf 'delay 30\ndelay 7\ndelay 23\npublish\ny\n' | cat commands - | "$PROGRAM" > out
[ "$(grep -c 'is now in' out)" -eq $((3 * count)) ]
places | cmp - expected

# Some cases are due just as their slots end, so a delay has to bring them forward.
places | awk 'NR % 50 == 0 && $2 > 4 {
  printf "custody %s %d:%02d\n", $1, $2 / 2, $2 % 2 * 30
}' > deadlines

printf 'delay 30\npublish\ny\n' | cat commands deadlines - | "$PROGRAM" > out
[ "$(head -n 1 calendar.txt)" = 'Morning calendar, 00:30-22:30' ]
[ "$(grep -c '^  CR-' calendar.txt)" -eq "$count" ]
[ "$(grep -c 'in custody' calendar.txt)" -eq "$(wc -l < deadlines)" ]
awk '/^[0-9]/ { end = substr($1, 7) } /in custody/ && end > $NF { exit 1 }' calendar.txt

# The last case in each full slot could only go to the next, so another one makes way for X.
awk -v count="$count" 'BEGIN {
  print "morning 0:00 23:30 110"
  for (n = 1; n <= count; n++) {
    print "add CR-" n
    if (n % 110 == 0) printf "custody CR-%d %d:%02d\n", n, (n / 110 + 1) / 2, (n / 110 + 1) % 2 * 30
  }
  print "group"
  print "add X"
  print "custody X 0:30"
}' | "$PROGRAM" > out

[ "$(tail -n 3 out)" = 'X  English  in custody, by 00:30
CR-109 is now in the 22:30-23:00 slot.
X is now in the 00:00-00:30 slot.' ]
