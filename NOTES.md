# Notes

## Open questions
- Should the menu only match a name's letters when they're side by side? It takes them scattered
  over a row's two names, so `c66` finds Clarke 1866. But `etrs89` then finds Everest 1830 (1937),
  and the latitude `30` finds Airy 1830. The row is shown before Enter is pressed.

## Rules that must always hold
1. An answer is never further from the truth, for the numbers as typed, than the bounds that it
   shows.
2. A latitude is refused unless its minutes and seconds are below sixty and its total is within
   ninety degrees.
3. A latitude that the program prints reads back as the same latitude.
4. An ellipsoid is refused unless its flattening is strictly between zero and one-half.
5. On one ellipsoid and at one order, a latitude further north always has a greater arc.
6. Typing a computed arc back in gives its latitude, within the bound shown.
7. Nobody is told that their tolerance is met when it isn't.
8. The origin's northing is exactly the false northing, to the places shown, and printed northings
   increase strictly northward.
9. A printed northing, typed back with the same settings, gives exactly its latitude.
10. A northing that truly exists, or that the program prints, is never refused.
11. A false northing's size is never over twice the semi-major axis.
12. A printed `grid` line, typed back in, sets the same grid.
13. After a successful `raise`, no answer says "doesn't meet" until a setting changes.
14. A packed latitude gets exactly the answer, or the refusal, that the same degrees, minutes and
    seconds get when they're typed with spaces.
15. With `angles decimal`, no latitude is read as packed, and no reply has an `angles` line.
16. While angles are packed, a number that has a point and no degree mark is never taken as decimal
    degrees.
17. Enter alone at the menu never changes the ellipsoid.

## Other rules
- A latitude is rounded to the nearest 0.0000001", after its ranges are checked. The rounding bound
  covers that. So latitudes closer than that can have the same arc or northing.
- Degrees and decimal minutes are accepted too. Only the last part that isn't zero can have a
  fraction, and a number needs a digit on each side of its point.
- A latitude takes a sign or a final N or S, but not both. A final `s` is south, even after seconds.
- Under `angles packed`, one number that's followed by `°` or `º` is still in decimal degrees.
- Under `angles packed`, two or three parts whose degrees have a point are refused for that reason,
  even if a part is also out of range.
- The semi-major axis has to be from 1e-15 to 1e15 meters, to keep the arithmetic in range.
- A flattening is judged as the nearest F64, so one within about 3e-17 of one-half is refused.
- Orders start at 2, since at order 1 arcs all but stop increasing at the equator as the flattening
  nears one-half. They stop at 50, where truncation is far below rounding on every ellipsoid.
- Only `order` and `raise` change the order. `raise` never lowers it, and is refused if order 50
  wouldn't meet the tolerance. The order and the tolerance are kept when the ellipsoid changes.
- `raise` goes by truncation alone. An answer says so if rounding could still put it outside the
  tolerance.
- A latitude's bounds are given in seconds of arc, and in meters along the meridian. The tolerance
  is compared with the meters.
- A tolerance is read as the nearest F64, and judged as it's then shown. So digits past about the
  sixteenth don't count.
- A distance is refused if it's beyond the true pole by more than half the rounding bound. One that
  lies between the series' own pole and the true one gives 90 degrees.
- A northing is refused if it's beyond a true pole by more than a northing's truncation bound there
  plus half its rounding bound, before they're rounded up. One that's accepted, and is beyond the
  series' own pole, gives 90 degrees. The range in the refusal is the true one, at any order.
- On a grid, the rounding bound is one and a half times an arc's, since the origin is rounded too.
  A northing's is that times the scale.
- A bound in feet is the one that's shown in meters, converted and rounded up. "Everywhere" is in
  meters alone.
- A false northing or a typed northing is kept exactly to 40 decimal places, and later digits are
  dropped. A printed northing is rounded half away from zero, and is never minus zero.
- A scale is read as the nearest F64, and judged as it's then shown. The limit on a false northing
  takes the axis in the same way, and is then exact in every unit.
- A false northing such as `035` or `-00.5` is refused for its leading zero, whatever follows it. No
  other number is.
- A grid's part can't be empty, so `grid 49,` is refused. A unit needs a space before it.
- Lengths are shown to as many places as give the axis 15 digits. Bounds are rounded up to two.
- Commands may be in either case, and a distance or a tolerance may be followed by ` m`.
- A typed axis and flattening open the menu on `other`, even if they're a listed ellipsoid's.
  Typing at the menu moves its mark, and erasing what was typed leaves it on the first row.
- In a Ctrl-R search, Tab ends the search and puts its space at the cursor.
- Esc or Ctrl-C at the menu keeps the current ellipsoid. History lasts for one run, and no file is
  read or written.
- The exit code is 2 for an unknown argument or input that can't be read.
