# Notes

## Open questions
- **Should a tolerance cover rounding too?** The spec's bound is on truncation alone, and at a high
  order it's far below what the arithmetic can deliver. So each answer shows a second bound, for
  rounding. The order is raised for truncation alone, and an answer says so if rounding could still
  put it outside the tolerance. So on WGS 84 with a tolerance of 0.000004 m, `raise` stays at order
  4 with that warning, though order 5 would meet it outright. It could go on to such an order
  instead.
- **Is a step of 0.0000001" fine enough for "increases strictly"?** Latitudes are rounded to it, so
  `45` and `45.00000000001` get the same arc. The alternative is to refuse the extra digits.
- **Should a final `s` after seconds be refused?** `45 30 15s` is read as south, and the answer
  shows S. Someone who meant seconds gets a negative arc. Asking for a capital S or a space would
  stop that.
- **Should the menu and history be used when the output is piped?** They are, so under `tmp/main |
  tee log` an answer's later lines are pushed to the right on the screen, though the log is right.
  Reading plain lines there would mend that, and lose the menu and history.

## Rules that must always hold
1. An answer is never further from the truth than the bounds that it shows.
2. A latitude is refused unless its minutes and seconds are below sixty and its total is within
   ninety degrees.
3. A latitude that the program prints reads back as the same latitude.
4. An ellipsoid is refused unless its flattening is strictly between zero and one-half.
5. On one ellipsoid and at one order, a latitude further north always has a greater arc.
6. Typing a computed arc back in gives its latitude, within the bound shown.
7. Nobody is told that their tolerance is met when it isn't.

## Other rules
- A latitude is rounded to the nearest 0.0000001", after its ranges are checked. The rounding bound
  covers that.
- Degrees and decimal minutes are accepted too. Only the last part that isn't zero can have a
  fraction, and a number needs a digit on each side of its point.
- A latitude takes a sign or a final N or S, but not both.
- The semi-major axis has to be from 1e-15 to 1e15 meters, to keep the arithmetic in range.
- A flattening is judged as the nearest F64, so one within about 3e-17 of one-half is refused.
- Orders start at 2, since at order 1 arcs all but stop increasing at the equator as the flattening
  nears one-half. They stop at 50, where truncation is far below rounding on every ellipsoid.
- Only `order` and `raise` change the order. `raise` never lowers it, and is refused if order 50
  wouldn't meet the tolerance. The order and the tolerance are kept when the ellipsoid changes.
- A latitude's bounds are given in seconds of arc, and in meters along the meridian. The tolerance
  is compared with the meters.
- A tolerance is read as the nearest F64, and judged as it's then shown. So digits past about the
  sixteenth don't count.
- A distance is refused if it's beyond the true pole by more than half the rounding bound. One that
  lies between the series' own pole and the true one gives 90 degrees.
- Lengths are shown to as many places as give the axis 15 digits. Bounds are rounded up to two.
- Commands may be in either case, and a distance or a tolerance may be followed by ` m`.
- Esc or Ctrl-C at the menu keeps the current ellipsoid. History lasts for one run, and no file is
  read or written.
- The exit code is 2 for an unknown argument or input that can't be read.
