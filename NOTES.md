# Notes

## Rules that must always hold
1. An answer is never further from the truth, for the numbers as typed, than the bounds that it
   shows.
2. A latitude is refused unless its minutes and seconds are below sixty and its total is within
   ninety degrees.
3. An ellipsoid is refused unless its flattening is strictly between zero and one-half.
4. A false northing's size is never over twice the semi-major axis.
5. On one ellipsoid and grid, and at one order, a latitude further north always has a greater arc
   and a greater northing, even as they're printed.
6. A printed arc or northing, typed back with the same settings, gives exactly its latitude.
7. A printed latitude or `grid` line, typed back, gives the same latitude or sets the same grid.
8. The origin's northing is exactly the false northing, to the places shown.
9. A northing that truly exists, or that the program prints, is never refused.
10. Nobody is told that their tolerance is met when it isn't.
11. After a successful `raise`, no answer says "doesn't meet" until a setting changes.
12. A latitude is read as packed only under `angles packed`. It then gets exactly the answer, or the
    refusal, that the same degrees, minutes and seconds get with spaces, and a number that has a
    point and no degree mark is never taken as decimal degrees.
13. Enter alone at the menu never changes the ellipsoid.

## Other rules
These are the ones that neither SPEC.md nor README.md gives.

**Latitudes**
- A latitude's ranges are checked before it's rounded to 0.0000001". The rounding bound covers that
  rounding, and latitudes that are closer together can have the same arc or northing.
- Degrees and decimal minutes are accepted too. Each part needs a digit on each side of its point,
  and `º` counts as a degree mark.
- A latitude takes a sign or a final N or S, but not both. A final `s` is south, even after seconds.
- Under `angles packed`, two or three parts whose degrees have a point are refused for that reason,
  even if a part is also out of range.

**Other numbers**
- A flattening, a scale and a tolerance are each read as the nearest F64, so digits past about the
  sixteenth don't count. A flattening within about 3e-17 of one-half is therefore refused.
- A scale and a tolerance are judged as they're then shown. The limit on a false northing takes the
  axis in the same way, and is then exact in every unit.
- A false northing or a typed northing is kept exactly to 40 decimal places, and later digits are
  dropped.
- Only a false northing is refused for a leading zero. It's refused whatever its sign, and whatever
  follows it, as in `-00.5`.
- A grid's part can't be empty, so `grid 49,` is refused. A unit needs a space before it.
- Commands may be in either case, and a distance or a tolerance may be followed by ` m`.

**Bounds and lengths**
- `raise` goes by truncation alone, even if rounding could still put an answer outside the
  tolerance.
- A latitude's bounds in meters are measured along the meridian.
- On a grid, the rounding bound is one and a half times an arc's, since the origin is rounded too.
  A northing's is that times the scale.
- Lengths are shown to as many places as give the axis 15 digits. A northing is rounded half away
  from zero, and is never minus zero.
- Bounds are rounded up to two digits. One in feet is the one that's shown in meters, converted and
  rounded up. "Everywhere" is in meters alone.

**The poles**
- A distance or a northing that's accepted, and is beyond the series' own pole, gives 90 degrees.
- A northing is refused if it's beyond a true pole by more than a northing's truncation bound there
  plus half its rounding bound, before they're rounded up. The range in the refusal is the true one,
  at any order.

**The terminal and the exit code**
- A typed axis and flattening open the menu on `other`, even if they're a listed ellipsoid's.
  Typing at the menu moves its mark, and erasing what was typed leaves it on the first row.
- Esc, Ctrl-C or Ctrl-D closes the menu and keeps the current ellipsoid.
- In a Ctrl-R search, Tab ends the search and puts its space at the cursor.
- History lasts for one run, and no file is read or written.
- The exit code is 2 for an unknown argument or input that can't be read.
