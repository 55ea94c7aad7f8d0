#!/bin/sh
# Tries drafts on a real disk, where one file can have several names.
set -eu

is_refused() {
  code=0
  echo 'add B' | "$PROGRAM" --draft "$@" > out 2> err || code=$?
  [ "$code" -eq 2 ] && [ ! -s out ] && grep -qF "can't use $1 as a draft" err
}

# The published file doesn't exist yet.
mkdir folder
ln -s ../calendar.txt folder/link
ln -s day.draft to_draft
is_refused folder/../calendar.txt
is_refused "$PWD/calendar.txt"
is_refused folder/link
is_refused day.draft --out to_draft
[ ! -e calendar.txt ]
[ ! -e day.draft ]

mkfifo pipe
is_refused pipe
is_refused folder

# A link to a draft is as good as the draft, and so is a second name.
echo 'add A' | "$PROGRAM" --draft to_draft > out
[ "$("$PROGRAM" --draft day.draft < /dev/null)" = 'Opened day.draft: 1 case.' ]
ln day.draft same
is_refused day.draft --out same
is_refused to_draft --cases same

# Once the next command has been answered, a change survives a kill.
mkfifo replies
"$PROGRAM" --draft day.draft < pipe > replies &
exec 3> pipe 4< replies
printf 'add B\nlist\n' >&3
grep -q '2 cases on the docket' <&4
kill -KILL $!
wait $! || true
exec 3>&- 4<&-
[ "$("$PROGRAM" --draft day.draft < /dev/null)" = 'Opened day.draft: 2 cases.' ]

# A save leaves the published file alone even if the draft comes to lead there after the start.
echo published > calendar.txt
"$PROGRAM" --draft late < pipe > replies 2> err &
exec 3> pipe 4< replies
echo list >&3
read -r _ <&4
ln -s calendar.txt late
echo 'add A' >&3
exec 3>&-
code=0
wait $! || code=$?
[ "$code" -eq 1 ]
grep -qF "isn't saved" err
[ "$(cat calendar.txt)" = published ]
