#!/bin/sh
# Pipes a morning's commands to the built program, $PROGRAM. It runs in an empty folder.
set -eu

printf 'add CR-1 Spanish\nlist\n' | "$PROGRAM" > out
grep -qF '1 case on the docket.' out

"$PROGRAM" --help | grep -q usage
