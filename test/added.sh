#!/bin/sh
# Adds the package to a new program, as a user would, and runs the README's example there. Something
# that passes in this folder can still be refused in theirs.
set -e
package=$PWD
program=$(mktemp -d)
trap 'rm -rf "$program"' EXIT
cd "$program"
stet new . tool empty > /dev/null 2>&1
stet add "$package" games/buildundo > added.txt 2>&1 || { cat added.txt; exit 1; }
if grep 'may not terminate' added.txt; then exit 1; fi

sed -n '/^```stet/,/^```$/p' "$package/README.md" | grep -v '^```' > src/main.stet
stet run src/main.stet > printed.txt
diff - printed.txt <<END
9999 blocks would change
tell the clients that the corner is now 1
END

if [ "$1" = --prove ]; then stet prove; fi
