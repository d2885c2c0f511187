# A script in test/ sources this to carry on in a new program, which has added the package as
# README.md says. The program is removed when the script ends.
package=$PWD
program=$(mktemp -d)
trap 'rm -rf "$program"' EXIT
cd "$program"
stet new . tool empty > /dev/null 2>&1
echo "  may edit world" >> package.stet
stet add "$package" games/buildundo > added.txt 2>&1 || { cat added.txt; exit 1; }

# Prints the Stet code under a heading of README.md, and fails unless there's just one block of it.
example() {
  awk -v heading="$1" '
    /^```$/ { is_code = 0 }
    is_code { print }
    /^#+ / { sub(/^#+ /, ""); is_under = $0 == heading }
    /^```stet/ && is_under { is_code = 1; found++ }
    END { if (found != 1) { print "README.md has no one example under " heading > "/dev/stderr"; exit 1 } }
  ' "$package/README.md"
}
