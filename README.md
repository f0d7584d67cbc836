# Meridian arc calculator

This program is for surveyors and cartographers who need to convert between a latitude and its
distance from the equator along a meridian, on any ellipsoid. It also converts between a latitude
and its northing on a map grid's central meridian.

It works by Bessel's series in the third flattening, and every answer says how accurate it is. It
shows the order of the series, a bound on the error from cutting the series off, and a bound on
rounding. The true value is within the sum of the two bounds. That accuracy is
[tested](#whats-only-tested), while many of the rules for reading and answering a line are
[proved](#whats-proved).

## Running it
Build it with `stet build`, which writes `tmp/main`. The program reads one command or query from
each line. This example chooses an ellipsoid, asks for the arc to a latitude, and asks for the
latitude at a distance in meters.

    $ printf 'ellipsoid clarke1866\n39 13 26.686 N\ndistance 5000000\n' | tmp/main
    Clarke 1866, order 4: truncation ≤ 0.000003 m everywhere
    arc 4343172.22133172 m at 39°13'26.6860000"N on Clarke 1866
      order 4, truncation ≤ 0.0000013 m, rounding ≤ 0.0000032 m
    latitude 45°08'14.7478512"N (45.13742995867°) at 5000000 m on Clarke 1866
      order 4, truncation ≤ 4.9e-8" (0.0000015 m), rounding ≤ 1.1e-7" (0.0000032 m)

If a piped line is refused, the reason goes to standard error and the rest are still answered, but
the exit code is then 1.

If you run `tmp/main` by itself at a terminal, it opens with a menu of ellipsoids. Press Enter for
WGS 84, and then type at the `>` prompt. Each example below starts from there. This one sets a
tolerance, and raises the order until the answers meet it.

    > ellipsoid grs80
    GRS 80, order 4: truncation ≤ 0.0000029 m everywhere
    > order 2
    GRS 80, order 2: truncation ≤ 0.48 m everywhere
    > tolerance 0.001
    GRS 80, order 2: truncation ≤ 0.48 m everywhere
      doesn't meet the tolerance of 0.001 m; try raise
    > 45 30 15.5 N
    arc 5040991.29837955 m at 45°30'15.5000000"N on GRS 80
      order 2, truncation ≤ 0.25 m, rounding ≤ 0.0000032 m
      doesn't meet the tolerance of 0.001 m; try raise
    > raise
    GRS 80, order 4: truncation ≤ 0.0000029 m everywhere
      meets the tolerance of 0.001 m
    > 45 30 15.5 N
    arc 5040991.23569039 m at 45°30'15.5000000"N on GRS 80
      order 4, truncation ≤ 0.0000015 m, rounding ≤ 0.0000032 m
      meets the tolerance of 0.001 m
    > distance 5040991.23569039
    latitude 45°30'15.5000000"N (45.50430555556°) at 5040991.23569039 m on GRS 80
      order 4, truncation ≤ 4.9e-8" (0.0000015 m), rounding ≤ 1.1e-7" (0.0000032 m)
      meets the tolerance of 0.001 m

## Commands
| Type | To |
|-|-|
| `-45.5`, `45 30 15.5 S`, `45:30:15.5` or `45°30'15.5"N` | get the arc to a latitude |
| `distance 5000000` | get the latitude at that many meters, which are negative in the south |
| `ellipsoid` | open the menu, or list the ellipsoids if the input is piped |
| `ellipsoid airy` | use one of them by its short name. The default is `wgs84` |
| `ellipsoid 6378137 1/298.257` or `ellipsoid 6378137 0.00335` | use a semi-major axis in meters, and a flattening |
| `grid 49 N, 0.9996012717, -100000 m` | set a [grid](#grids)'s origin, scale, false northing and unit |
| `northing 1000000` | get the latitude at that northing on the grid |
| `grid`, `grid off` | show the current settings, or clear the grid |
| `angles packed`, `angles decimal` | read a latitude that's one number as [DD.MMSS](#packed-latitudes), or as decimal degrees, which is the default |
| `order 6` | set the order, from 2 to 50. The default is 4 |
| `tolerance 0.001` | set the error that you can accept, in meters |
| `raise` | raise the order until the truncation bound meets the tolerance for every query |
| `help`, `quit` | list the commands, or stop |

At the prompt, Up and Down recall earlier lines, and Tab separates as a space does.

The menu opens on the current ellipsoid, or on `other` if you typed its axis and flattening. Typing
there keeps the rows whose names have those characters in order, and Enter chooses the marked row
and shows its axis and flattening. Those numbers aren't searched, so to give your own, choose
`other`. **Look at the row before you press Enter.** The characters needn't be side by side, so a
name that isn't listed can still mark a row, as `etrs89` marks Everest.

The menu and the history stay when only the output is piped. So under `tmp/main | tee log` at a
terminal, an answer's later lines are pushed to the right on the screen, though the log is right.

## Packed latitudes
Surveyors' calculators write 45°30'15.5" as the one number `45.30155`. After `angles packed` it's
read that way, until `angles decimal`.

    > angles packed
    WGS 84, order 4: truncation ≤ 0.0000029 m everywhere
      angles packed
    > 45.30155
    arc 5040991.23581059 m at 45°30'15.5000000"N on WGS 84
      order 4, truncation ≤ 0.0000015 m, rounding ≤ 0.0000032 m

- The first two digits after the point are minutes, the next two are seconds, and any more are the
  seconds' fraction. Missing digits are zeros, so `45.3` is 45°30', and `45.6` is refused. It takes
  a sign, or a final N or S.
- A grid's origin is read in the same way. A grid that's already set doesn't move.
- **A number with a degree mark is still in decimal degrees,** so `45.3°` is 45°18'. To type an
  answer's `45.50430555556°` back in, keep its mark.
- **A line must have no other columns,** such as a height or a point's number. A latitude or an
  origin in two or three parts is refused if its degrees have a point, as in `45.30155 0`. But
  `12 45.30155` can't be told from degrees and minutes, and is answered at 12°45'18.093".
- Other latitudes in two or three parts, and all other numbers, are read as usual.
- The setting is kept when others change. While it's on, each reply to a setting, and to `grid`
  alone, has the line `angles packed`.

## Grids
While a transverse Mercator grid is set, a latitude is answered with its northing in place of its
arc. That's the false northing plus the scale times the signed arc from the origin. **These
northings hold only on the central meridian.** A point east or west of it has a different one.

    > ellipsoid airy
    Airy 1830, order 4: truncation ≤ 0.0000028 m everywhere
    > grid 49 N, 0.9996012717, -100000 m
    Airy 1830, order 4: truncation ≤ 0.0000043 m everywhere
      grid 49°00'00.0000000"N, 0.9996012717, -100000 m
    > 52 39 27.2531 N
    northing 306688.29595053 m at 52°39'27.2531000"N on Airy 1830
      grid 49°00'00.0000000"N, 0.9996012717, -100000 m
      order 4, truncation ≤ 1.2e-7 m, rounding ≤ 0.0000047 m
    > northing 306688.29595053
    latitude 52°39'27.2531000"N (52.65757030556°) at northing 306688.29595053 m on Airy 1830
      grid 49°00'00.0000000"N, 0.9996012717, -100000 m
      order 4, truncation ≤ 4e-9" (1.2e-7 m), rounding ≤ 1.6e-7" (0.0000047 m)

- The origin is any latitude, and the scale is from 0.9 to 1.1. The unit is `m`, `ft` (0.3048 m) or
  `usft` (1200/3937 m), and is that of the false northing and of every northing.
- Parts may be left off from the right, and default to 1, 0 and `m`. So `grid 60` measures plain
  arcs from 60°. The `grid` line in a reply can be typed back in to set the same grid.
- **Commas always separate a grid's parts,** so a decimal needs a point. A false northing that
  starts with a zero and another digit is refused, which catches the scale in
  `grid 53 30, 1,000035`. But `1,1` is two parts: a scale of 1, and a false northing of 1 m.
- The grid is kept when the ellipsoid, the order or the tolerance changes. A grid or an ellipsoid is
  refused if the false northing's size would be over twice the semi-major axis.
- `northing N` may be followed by the grid's unit, but no other. One that's further past a pole than
  the bounds there allow is refused, with the grid's range. `distance` still means meters from the
  equator.
- Truncation bounds grow with the degrees from the origin, so a short line has small ones. In feet
  they're shown as `0.000016 usft (0.0000047 m)`, and the tolerance is judged by the meters.
- "Everywhere", its verdict and `raise` go by the greatest bounds that any query could show.

## What's proved
`stet prove` proves everything in this section, for every input. The proofs go from a line's text to
the reply that it gets. They take the series' values, the bounds, and the reading and writing of
most digits as given, so **none of them says that an answer is accurate.** Nor do they rule out a
crash or a hang, except where they say so. The [next section](#whats-only-tested) lists what they
leave out.

**Latitudes**
- Once a latitude has been split into its parts and a direction, it's refused if its minutes or
  seconds are sixty or more, if its total is over ninety degrees, or if a fraction comes before a
  part that isn't zero, as in `45.5 30`. Otherwise it's accepted, to the nearest 0.0000001", apart from
  the rule below on packed degrees with a point.
- A packed latitude is read just as its degrees, minutes and seconds are with spaces, or is refused
  for the same reason. That holds for any sign, hemisphere and number of decimal places.
- While angles are packed, degrees with a point are refused if anything follows them but their mark,
  blanks and a hemisphere. So without the mark they're never taken as decimal degrees.
- The latitude reader takes the latitude in every answer, just as it's printed, as that same
  latitude, whether or not angles are packed. That holds for degrees, minutes and seconds, and for
  decimal degrees with their mark.
- No text makes the latitude reader crash or hang.

**Ellipsoids and grids**
- An ellipsoid's flattening is always strictly between zero and one-half. A grid's scale is always
  from 0.9 to 1.1, and its false northing's size is never over twice the semi-major axis.
- Once its numbers have been read, an ellipsoid or a grid is refused by its command only if it would
  break those limits, or if the axis isn't from 1e-15 to 1e15 meters.
- An ellipsoid that's accepted by its numbers has the axis and flattening that were typed.
- Once a grid has been split into its parts, it has the origin, scale, false northing and unit that
  those parts give, if it's accepted.

**Distances**
- A distance is refused just when it's beyond the pole, as computed at order 50, by more than half
  the rounding bound. Otherwise the search for its latitude ends, and never on the wrong side of
  the equator.
- If computed arcs start at zero, grow with each 0.0000001" north of the equator, and stay within
  that limit, then three more things hold. The proofs assume that condition.
  - Of any two latitudes, in either hemisphere, the one further north has the greater computed arc.
  - A distance gives the latitude whose computed arc is nearest to it.
  - Every computed arc, before it's rounded for printing, is accepted as a distance and gives back
    exactly its latitude.

**Answers**
- A line that starts with a digit or a sign is answered for the latitude that it gives under the
  current `angles`. `distance X` and `distance X m` are answered for the number X. Any latitude or
  distance that passes the rules above gets an answer, and only a blank line is ignored.
- `northing N` is answered for the number N, and shows it. It's refused just when there's no grid,
  it names another unit, N isn't a number, or the program judges N to be past a pole.
- An answer names the current ellipsoid and order, and shows the arc, northing or latitude that's
  computed with them, and its bounds.
- On a grid, a northing, a latitude found from one and a reply to a setting all have the current
  grid's line.
- An answer that's printed, to a pipe or a terminal, is printed unchanged.

**The tolerance**
- If a tolerance is set, an answer ends with one of three verdicts. They go by the two bounds that
  it shows in meters, added exactly.
  - "meets the tolerance" means that their sum is no more than the tolerance.
  - "doesn't meet the tolerance" means that truncation alone is over it.
  - "truncation meets the tolerance …, but rounding may exceed it" means that only the sum is over.
- A reply to a setting is judged in the same way, by its bound for "everywhere" and a rounding bound
  that it doesn't show.
- The `raise` command goes to the first order, from the current one up, whose bound for "everywhere"
  meets the tolerance. It's refused only if there's no such order or no tolerance.

**Settings**
- A line changes the ellipsoid only if it starts with `ellipsoid`, the order only with `order` or
  `raise`, the tolerance only with `tolerance`, the grid only with `grid`, and how angles are read
  only with `angles`. A refused line changes nothing.
- An order or a tolerance that's accepted is set to what was typed.
- `angles packed` and `angles decimal` are always accepted, and set what they name. Any other line
  whose first word is `angles` is refused.
- While angles are packed, a reply to a setting has the line `angles packed`, after any grid's line
  and before any verdict.

## What's only tested
Nothing in this section is proved. `stet test --scripts` runs the tests.

**Accuracy.** The truncation bound is derived in src/series.stet, but the series' values and its
bounds rest on floating-point sines and powers. These are tested on generated ellipsoids, grids,
orders and latitudes, up to the ends of their ranges:
- Printed arcs, northings and latitudes are within their printed bounds of an independent numerical
  integral, for the numbers as typed.
- After any run of settings, an answer that "meets the tolerance" is that close to the integral.
- A bound is rounded up when it's shown, and one in seconds or feet covers the one in meters.
- No query has greater bounds than a reply to a setting goes by, so none says "doesn't meet" after a
  successful `raise`.
- Computed arcs meet the condition that the proofs about distances assume.
- Printed arcs and northings increase with every 0.0000001" of latitude, with the same settings.
- A printed arc or northing, typed back in with the same settings, gives exactly its latitude.
- The origin's northing is exactly the false northing, to the places shown.
- A pole's true northing is accepted, and one that's past it by the bounds there is refused.

**Reading and wording.** These are tested on examples, and many on generated text too:
- A number's digits are read correctly, and so are a latitude's parts and direction. Lengths, bounds
  and refusals are written correctly.
- A printed latitude still reads back as a line of input, which is put in lower case first.
- `angles packed` applies to a grid's origin, and leaves all other numbers and forms of latitude
  alone. Only a reply to a setting has its line, and only while it's on.
- A grid is split at its commas, the right false northings are refused, and the units have the right
  sizes. A printed `grid` line, typed back in, sets the same grid.
- A scale with a decimal comma is refused or sets the grid that was meant, unless it's 1.1.
- An ellipsoid's name, or its row in the menu, gives the right ellipsoid.
- A typed `ellipsoid`, `grid` or `raise` line reaches its command, and every valid order and
  tolerance is accepted.
- No run of commands crashes.

**Input and output.** These are tested on a simulated machine:
- Each line is taken from the pipe or the terminal, the settings are kept from one line to the next,
  and every reply and refusal is printed.
- The menu searches names alone, and Enter alone there never changes the ellipsoid.
- The history recalls earlier lines, and columns that are typed or pasted at the prompt get the
  reply that they get in a pipe.

Finally, test/run.sh takes the built program from pole to pole and back, with and without a grid. It
also compares the replies to 40,000 packed latitudes with those to the same ones with spaces.

## What's checked as it runs
The program stops, and gives no answer, if a bound or a northing isn't finite, or if the search for
a latitude is given a distance that isn't between the arcs of the equator and the pole. No test has
reached either.
