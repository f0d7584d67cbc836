# Meridian arc calculator

Converts between latitude and distance from the equator along a meridian, on any ellipsoid, by
Bessel's series in the third flattening. Each answer shows the order of the series, a bound on the
error from cutting it off, and a bound on rounding. The true value is within their sum.

Build it with `stet build`, and run `tmp/main`. At a terminal it opens with a menu of ellipsoids,
and Up and Down recall earlier lines.

    > ellipsoid grs80
    GRS 80, order 4: truncation ≤ 0.0000029 m everywhere
    > order 2
    GRS 80, order 2: truncation ≤ 0.48 m everywhere
    > tolerance 0.001
    GRS 80, order 2: truncation ≤ 0.48 m everywhere
      doesn't meet the tolerance of 0.001 m; try raise
    > 45 30 15.5 N
    arc 5040991.29837955 m at 45°30'15.5000000"N on GRS 80
      order 2, truncation ≤ 0.25 m, rounding ≤ 0.0000032 m
      doesn't meet the tolerance of 0.001 m; try raise
    > raise
    GRS 80, order 4: truncation ≤ 0.0000029 m everywhere
      meets the tolerance of 0.001 m
    > 45 30 15.5 N
    arc 5040991.23569039 m at 45°30'15.5000000"N on GRS 80
      order 4, truncation ≤ 0.0000015 m, rounding ≤ 0.0000032 m
      meets the tolerance of 0.001 m
    > distance 5040991.23569039
    latitude 45°30'15.5000000"N (45.50430555556°) at 5040991.23569039 m on GRS 80
      order 4, truncation ≤ 4.9e-8" (0.0000015 m), rounding ≤ 1.1e-7" (0.0000032 m)
      meets the tolerance of 0.001 m

| Type | To |
|-|-|
| `-45.5`, `45 30 15.5 S`, `45:30:15.5` or `45°30'15.5"N` | get the arc to a latitude |
| `distance 5000000` | get the latitude at that many meters, which are negative in the south |
| `ellipsoid` | open the menu, or list the ellipsoids if the input is piped |
| `ellipsoid airy` | use one of them by its short name. The default is `wgs84` |
| `ellipsoid 6378137 1/298.257` or `ellipsoid 6378137 0.00335` | use a semi-major axis in meters, and a flattening |
| `order 6` | set the order, from 2 to 50. The default is 4 |
| `tolerance 0.001` | set the error that you can accept, in meters |
| `raise` | raise the order until the truncation bound meets the tolerance at every latitude |
| `help`, `quit` | list the commands, or stop |

It also answers piped lines. A refused line is reported on standard error and the rest are still
answered, but the exit code is then 1.

    printf 'ellipsoid clarke1866\n39 13 26.686 N\n' | tmp/main

## What's proved
Except where they say so, these don't rule out a crash or a hang.

**Latitudes and ellipsoids**
- A latitude is refused unless its minutes and seconds are below sixty and its total is within
  ninety degrees. One that passes, with nothing but zeros after a fraction, is accepted, to the
  nearest 0.0000001". Splitting the typed text into those numbers is only tested.
- No text makes the latitude reader crash or hang.
- The latitude in every answer reads back as the same latitude, whether it's in degrees, minutes and
  seconds or in decimal degrees.
- No ellipsoid is ever used whose flattening isn't strictly between zero and one-half. A typed one
  whose axis and flattening are in range is accepted, with the numbers that were typed.

**Arcs and their inverse**
- A distance is refused just when it's beyond the pole, as computed at order 50, by more than half
  the rounding bound. Otherwise the search ends, and never on the wrong side of the equator.
- The next three hold provided that the computed arcs start at zero, grow with each 0.0000001" north
  of the equator, and stay within that limit. That condition is only tested.
  - Of any two latitudes, in either hemisphere, the one further north has the greater computed arc.
  - A distance gives the latitude whose computed arc is nearest to it.
  - Every computed arc is accepted as a distance, and gives back exactly its latitude. That it still
    does once it's rounded for printing is only tested.

**Replies and settings**
- A line that starts with a digit or a sign is answered for the latitude that it reads as, and
  `distance X` or `distance X m` for the number X. They're refused only if that latitude or distance
  is. No line but a blank one is passed over.
- An answer names the current ellipsoid and order, and shows the arc or latitude that's computed
  with them, and its bounds. Working out the bounds, and writing the digits of a length or a bound,
  are only tested.
- If a tolerance is set, an answer says "meets the tolerance" just when the two bounds that it shows
  in meters, added exactly, come to no more than that tolerance. It says "doesn't meet" just when
  truncation alone is over it. A reply to a setting is judged in the same way, by the bounds at the
  pole. That the bounds are true, and greatest at the pole, is only tested.
- An answer that's printed, to a pipe or a terminal, is printed unchanged. That none is left out is
  only tested.
- `raise` goes to the first order, from the current one up, whose computed bound at the pole meets
  the tolerance. It's refused only if there's no such order or no tolerance.
- A line changes the ellipsoid only if it starts with `ellipsoid`, the order only with `order` or
  `raise`, and the tolerance only with `tolerance`. A refused line changes nothing.
- An order, a tolerance, or an axis and a flattening that's accepted is set to what was typed.

That a setting's line reaches its command, and that a name or a menu's row gives the right
ellipsoid, are only tested.

## What's only tested
The truncation bound is derived in src/series.stet, but the series' values and its bounds rest on
floating-point sines and powers, and aren't proved by machine. These are tested on generated
ellipsoids, orders and latitudes, up to the ends of their ranges:
- Printed arcs and latitudes are within their printed bounds of an independent numerical integral.
- After any run of settings, an answer that "meets the tolerance" is that close to the integral.
- A bound is rounded up when it's shown, and one in seconds of arc covers the one in meters.
- Printed arcs increase with every 0.0000001" of latitude, on one ellipsoid and at one order.
- A printed arc, typed back in with the same settings, gives exactly its latitude.
- No run of commands crashes.

The menu, the history and piped input are tested on a simulated machine, and test/run.sh takes the
built program from pole to pole and back.

## What's checked as it runs
The program stops, and gives no answer, if a bound isn't finite, or if the search for a latitude is
given a distance that isn't between the arcs of the equator and the pole. No test has reached either.
