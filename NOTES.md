# Notes

## Open questions
- **Should a tolerance cover rounding too?** The spec's bound is on truncation alone, and at a high
  order it's far below what the arithmetic can deliver. So each answer shows a second bound, for
  rounding. The order is raised for truncation alone, and an answer says so if rounding could still
  put it outside the tolerance.

## Rules that must always hold
1. An answer is never further from the truth than the bounds that it shows.
2. A latitude is refused unless its minutes and seconds are below sixty and its total is within
   ninety degrees.
3. A latitude that the program prints reads back as the same latitude.
4. An ellipsoid is refused unless its flattening is strictly between zero and one-half.
5. On one ellipsoid and at one order, a latitude further north always has a greater arc.
6. Typing a computed arc back in gives its latitude, within the bound shown.
7. Nobody is told that their tolerance is met when it isn't.
