#!/bin/sh
# Runs the built program, $PROGRAM, in an empty folder.
set -eu

# Sends 18,001 latitudes from pole to pole, checks that their arcs increase, and then sends the arcs
# back and expects the same latitudes.
sweep() {
  awk 'BEGIN { for (i = -9000; i <= 9000; i++) printf "%.2f\n", i / 100 }' > latitudes
  printf 'ellipsoid %s\norder %s\n' "$1" "$2" > settings
  cat settings latitudes | "$PROGRAM" > out
  grep '^arc ' out > arcs
  test "$(wc -l < arcs)" -eq 18001
  awk 'NR > 1 && $2 + 0 <= last { exit 1 } { last = $2 + 0 }' arcs

  awk '{ print "distance", $2 }' arcs | cat settings - | "$PROGRAM" > out
  awk '{ print $5 }' arcs > expected
  awk '/^latitude / { print $2 }' out | diff expected -
}

sweep wgs84 4
sweep '1e15 0.49999999999999994' 3
sweep '1e-15 0.49999999999999994' 50

# The same on a grid. Northings can have more digits than awk keeps, so sort compares them.
sweep_grid() {
  printf 'ellipsoid %s\norder %s\ngrid %s\n' "$1" "$2" "$3" > settings
  cat settings latitudes | "$PROGRAM" > out
  grep '^northing ' out > northings
  test "$(wc -l < northings)" -eq 18001
  awk '{ print $2 }' northings | LC_ALL=C sort -c -u -n

  awk '{ print $1, $2, $3 }' northings | cat settings - | "$PROGRAM" > out
  awk '{ print $5 }' northings > expected
  awk '/^latitude / { print $2 }' out | diff expected -
}

sweep_grid airy 2 '49 N, 0.9996012717, -100000 m'
sweep_grid '1e15 0.49999999999999994' 3 '90 S, 1.1, 6.5e15 ft'
sweep_grid '1e-15 0.49999999999999994' 50 '90 N, 0.9, -6.5e-15 usft'

# Each number of a grid, and a northing, can have ten million decimal places.
threes() { head -c 10000000 /dev/zero | tr '\0' 3; }
{
  printf 'grid 49.'; threes; printf ', 0.9'; threes; printf ', 5.'; threes; echo ' ft'
  printf 'northing 5.'; threes; echo
} | "$PROGRAM" > out
grep -q '^latitude 49°20.00.0000000"N' out

# A latitude with ten million decimal places is read to its last digit.
{ printf '90.'; head -c 10000000 /dev/zero | tr '\0' 0; echo 1; } > long
code=0
"$PROGRAM" < long 2> err || code=$?
test "$code" -eq 1
grep -q 'within 90 degrees' err
