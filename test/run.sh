#!/bin/sh
# Runs the built program, $PROGRAM, in an empty folder.
set -eu

# Sends 18,001 latitudes from pole to pole, checks that their arcs increase, and then sends the arcs
# back and expects the same latitudes.
sweep() {
  awk 'BEGIN { for (i = -9000; i <= 9000; i++) printf "%.2f\n", i / 100 }' > latitudes
  printf 'ellipsoid %s\norder %s\n' "$1" "$2" > settings
  cat settings latitudes | "$PROGRAM" > out
  grep '^arc ' out > arcs
  test "$(wc -l < arcs)" -eq 18001
  awk 'NR > 1 && $2 + 0 <= last { exit 1 } { last = $2 + 0 }' arcs

  awk '{ print "distance", $2 }' arcs | cat settings - | "$PROGRAM" > out
  awk '{ print $5 }' arcs > expected
  awk '/^latitude / { print $2 }' out | diff expected -
}

sweep wgs84 4
sweep '1e15 0.49999999999999994' 3
sweep '1e-15 0.49999999999999994' 50

# The same on a grid. Northings can have more digits than awk keeps, so sort compares them.
sweep_grid() {
  printf 'ellipsoid %s\norder %s\ngrid %s\n' "$1" "$2" "$3" > settings
  cat settings latitudes | "$PROGRAM" > out
  grep '^northing ' out > northings
  test "$(wc -l < northings)" -eq 18001
  awk '{ print $2 }' northings | LC_ALL=C sort -c -u -n

  awk '{ print $1, $2, $3 }' northings | cat settings - | "$PROGRAM" > out
  awk '{ print $5 }' northings > expected
  awk '/^latitude / { print $2 }' out | diff expected -
}

sweep_grid airy 2 '49 N, 0.9996012717, -100000 m'
sweep_grid '1e15 0.49999999999999994' 3 '90 S, 1.1, 6.5e15 ft'
sweep_grid '1e-15 0.49999999999999994' 50 '90 N, 0.9, -6.5e-15 usft'

# Each number of a grid, and a northing, can have ten million decimal places.
threes() { head -c 10000000 /dev/zero | tr '\0' 3; }
{
  printf 'grid 49.'; threes; printf ', 0.9'; threes; printf ', 5.'; threes; echo ' ft'
  printf 'northing 5.'; threes; echo
} | "$PROGRAM" > out
grep -q '^latitude 49°20.00.0000000"N' out

# A latitude with ten million decimal places is read to its last digit.
{ printf '90.'; head -c 10000000 /dev/zero | tr '\0' 0; echo 1; } > long
code=0
"$PROGRAM" < long 2> err || code=$?
test "$code" -eq 1
grep -q 'within 90 degrees' err

# So is a packed one.
code=0
echo 'angles packed' | cat - long | "$PROGRAM" > out 2> err || code=$?
test "$code" -eq 1
grep -q 'within 90 degrees' err

# A packed latitude or origin can have ten million places too.
{
  printf 'angles packed\ngrid 49.'; threes; echo
  printf '49.'; threes; echo
} | "$PROGRAM" > out
grep -q '^northing 0.00000000 m at 49°33.33.3333333"N' out

# Each DD.MMSS, in range or not, gets the answer or the refusal that it gets with spaces.
# Prints the replies to 40,000 latitudes, given the angles and a format for their parts.
replies() {
  code=0
  awk -v angles="$1" -v format="$2" 'BEGIN {
    print "angles", angles
    split("-0 45 -89 90", degrees)
    for (d = 1; d <= 4; d++) for (i = 0; i < 10000; i++) printf format, degrees[d], i / 100, i % 100
  }' | "$PROGRAM" > out 2> err || code=$?
  test "$code" -eq 1
  grep -v '^  angles packed$' out | cat - err
}

replies packed '%s.%02d%02d\n' > packed
replies decimal '%s %d %d\n' > spaced
cmp packed spaced
test "$(grep -c '^arc ' packed)" -eq 10801

# A folder can't be read as input.
code=0
"$PROGRAM" < . > out 2> err || code=$?
test "$code" -eq 2
test ! -s out
