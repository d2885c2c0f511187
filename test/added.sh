#!/bin/sh
# Adds the package to a new program, as a user would, and runs the README's examples there. Something
# that passes in this folder can still be refused in theirs.
set -e
. test/support/new_program.sh
if grep 'may not terminate' added.txt; then exit 1; fi

example "Undoing a player's edits" > src/main.stet
stet run src/main.stet > printed.txt
diff - printed.txt <<END
9999 blocks would change
tell the clients that the corner is now 1
END
if [ "$1" = --prove ]; then stet prove; fi

example "Finding an undo" > src/main.stet
stet run src/main.stet > printed.txt
diff - printed.txt <<END
undo 1: from 1900 to 1900, count 1
undo 0: from 1200 to 1800, count 1000
1000 blocks are back
END
if [ "$1" = --prove ]; then stet prove; fi

# The host is run twice, and then again after a crash that left its second update half written.
example "Saving" > src/main.stet
{
  stet run src/main.stet
  stet run src/main.stet
  head -c 20 world/2 > half && mv half world/2
  stet run src/main.stet
  stet run src/main.stet
} > printed.txt
diff - printed.txt <<END
stored block 1
stored block 2
stored block 2
stored block 3
END

# It doesn't drop an update that has others after it.
: > world/1
if stet run src/main.stet 2> refusal.txt; then exit 1; fi
grep -q 'the piece at index 1 is damaged' refusal.txt
if [ "$1" = --prove ]; then stet prove; fi
