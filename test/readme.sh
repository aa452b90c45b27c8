#!/bin/sh
# Follows README.md in a separate program, and runs each of its whole examples as it's shown.
#
# The program also says `must terminate`. Only a program that imports the package shows whether
# that still passes, since a check inside the package can use all of its claims.
set -eu

# keeping_time.stet runs beside this and has real time limits, so stay out of its way.
renice -n 19 -p $$ > /dev/null || true

package=$PWD
place=$(mktemp -d)
trap 'rm -rf "$place"' EXIT
cd "$place"

stet new beats tool empty
cd beats
stet add "$package" drums/polymeter
awk '{ print } /may run nothing/ { print "  may edit song" }
  /^package drums/ { print "  may use files" }' package.stet > granted
mv granted package.stet

# Runs README.md's example with this number, and expects it to print this line.
run_example() {
  printf 'must terminate\n\n' > src/main.stet
  awk -v wanted="$1" '/^```$/ { inside = 0 } inside && count == wanted
    /^```stet$/ { inside = 1; count++ }' "$package/README.md" >> src/main.stet
  stet prove
  test "$(stet run)" = "$2"
  grep -qF "$2" "$package/README.md"
}

run_example 1 "drift has 254 events, and ends at tick 3360"
run_example 2 "chorus is at tick 6528"
