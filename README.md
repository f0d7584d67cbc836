# Meridian arc calculator

Converts between latitude and distance from the equator along a meridian, on any ellipsoid, by
Bessel's series in the third flattening. Each answer shows the order of the series, a bound on the
error from cutting it off, and a bound on rounding. The true value is within their sum.

Build it with `stet build`, and run `tmp/main`. At a terminal it opens with a menu of ellipsoids,
and Up and Down recall earlier lines.

    > ellipsoid grs80
    GRS 80, order 4: truncation ≤ 0.0000029 m everywhere
    > order 2
    GRS 80, order 2: truncation ≤ 0.48 m everywhere
    > tolerance 0.001
    GRS 80, order 2: truncation ≤ 0.48 m everywhere
      doesn't meet the tolerance of 0.001 m; try raise
    > 45 30 15.5 N
    arc 5040991.29837955 m at 45°30'15.5000000"N on GRS 80
      order 2, truncation ≤ 0.25 m, rounding ≤ 0.0000032 m
      doesn't meet the tolerance of 0.001 m; try raise
    > raise
    GRS 80, order 4: truncation ≤ 0.0000029 m everywhere
      meets the tolerance of 0.001 m
    > 45 30 15.5 N
    arc 5040991.23569039 m at 45°30'15.5000000"N on GRS 80
      order 4, truncation ≤ 0.0000015 m, rounding ≤ 0.0000032 m
      meets the tolerance of 0.001 m
    > distance 5040991.23569039
    latitude 45°30'15.5000000"N (45.50430555556°) at 5040991.23569039 m on GRS 80
      order 4, truncation ≤ 4.9e-8" (0.0000015 m), rounding ≤ 1.1e-7" (0.0000032 m)
      meets the tolerance of 0.001 m

| Type | To |
|-|-|
| `-45.5`, `45 30 15.5 S`, `45:30:15.5` or `45°30'15.5"N` | get the arc to a latitude |
| `distance 5000000` | get the latitude at that many meters, which are negative in the south |
| `ellipsoid` | open the menu, or list the ellipsoids if the input is piped |
| `ellipsoid airy` | use one of them by its short name. The default is `wgs84` |
| `ellipsoid 6378137 1/298.257` or `ellipsoid 6378137 0.00335` | use a semi-major axis in meters, and a flattening |
| `order 6` | set the order, from 2 to 50. The default is 4 |
| `tolerance 0.001` | set the error that you can accept, in meters |
| `raise` | raise the order until the truncation bound meets the tolerance at every latitude |
| `help`, `quit` | list the commands, or stop |

It also answers piped lines. A refused line is reported on standard error and the rest are still
answered, but the exit code is then 1.

    printf 'ellipsoid clarke1866\n39 13 26.686 N\n' | tmp/main

## What's proved
- A latitude is refused unless its minutes and seconds are below sixty and its total is within
  ninety degrees. One that passes, with nothing but zeros after a fraction, is accepted, to the
  nearest 0.0000001". Splitting the typed text into those numbers is only tested.
- No text makes the latitude reader crash or hang.
- Every latitude that's printed reads back as the same latitude, whether it's in degrees, minutes
  and seconds or in decimal degrees.
- No ellipsoid is ever used whose flattening isn't strictly between zero and one-half. A typed one
  whose axis and flattening are in range is accepted, with the numbers that were typed.
- The search for a latitude ends. A distance is refused just when it's beyond the pole of order 50 by
  more than half the rounding bound, and otherwise gives a latitude on its own side of the equator.
- Suppose that the computed arcs start at zero, grow with each step north, and don't pass that limit.
  That much is only tested. Then a latitude further north always has a greater arc, in either
  hemisphere; a distance gives the latitude whose arc is nearest; and every computed arc gives back
  exactly its latitude. Rounding an arc to print it is only tested.
- `raise` finds the first order, from the current one up, whose computed bound at the pole meets the
  tolerance.
- Choosing an ellipsoid, an order or a tolerance sets that and nothing else, and `raise` changes only
  the order. No other line changes a setting. Splitting a command from its values is only tested.
- An answer shows the computed arc or latitude for what was asked, and the computed bounds there. If
  a tolerance is set, it says "meets the tolerance" just when those bounds add up to no more than
  the tolerance that it names. A reply to a setting is judged likewise by the bounds at the pole.
- A refused line changes no setting.

## What's only tested
The truncation bound is derived in src/series.stet, but nothing about the series is proved by
machine. These are tested on generated ellipsoids, orders and latitudes, up to the ends of their
ranges:
- Printed arcs and latitudes are within their printed bounds of an independent numerical integral.
- Printed arcs increase with every 0.0000001" of latitude, on one ellipsoid and at one order.
- A printed arc, typed back in with the same settings, gives exactly its latitude.

The menu, the history and piped input are tested on a simulated machine, and test/run.sh takes the
built program from pole to pole and back.
