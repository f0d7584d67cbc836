# Reviews
Each review describes the program at its own commit. The owner has since settled all eight questions
below, and README.md and NOTES.md give the rules as they now stand.

## 2027-01-07, at d9a196c
**No bug found.**

### For the owner to decide
Each of these can give an answer for a latitude or an ellipsoid that the user didn't mean. The answer
does name the one that it used. The most harmful is first.

1. **The degree mark, under `angles packed`** (the open question in NOTES.md). `45.30155°` is read as
   45°18'05.58", so its arc is 22.5 km short of `45.30155`'s. A file of packed numbers with marks
   would be misread throughout. The other way round, an answer's `45.50430555556°` that's copied
   without its mark is read as 45°50'43.06", which is 38 km away. README.md gives both. Should a
   marked number be refused while angles are packed, unless it has the 11 places that answers print?
2. **A piped run goes on after a refused setting.** `angles packed # DD.MMSS` is refused, and
   `45.30155` on the next line is then answered in decimal degrees. After `ellipsoid wgs 72`, the
   rest is answered on WGS 84. Standard error and the exit code say so, as README.md promises, but
   the saved output looks complete. Should a refused setting stop a piped run?
3. **At a terminal, the Tab key is dropped.** `1`, Tab, `5.5` shows as `15.5`, and is answered at
   15°30', where the same line in a pipe is 1°05'30". That also happens to spreadsheet columns that
   are pasted into a terminal without bracketed paste. With it, tabs are kept.
4. **A latitude that's typed at the opening menu can choose an ellipsoid.** Typing filters the menu's
   rows, numbers included, so `45` and Enter selects Clarke 1880, and `30` selects Everest. So does
   `80`, rather than GRS 80. Each short name selects its own row.

A final `s` is still south, so `45 30 15s` is in the southern hemisphere. The owner has settled that.

### What was tried
All of it was on the built program.
- **Bounds:** 20,000 latitudes, typed in every form, and their true arcs or northings, against
  elliptic integrals to 45 digits. They were spread over 1,000 mixes of ellipsoid, order, tolerance,
  grid, unit and `angles`, up to the ends of each range. No answer was outside its bounds, no verdict
  was false, and no true length was refused. The worst northing or arc used 99.9% of its bounds.
- **Neighbors:** 380,000 latitudes in runs 0.0000001" apart, at the equator, the poles and between,
  on extreme ellipsoids and grids. Printed lengths always increased, and gave back their latitudes.
- **Odd text:** packed latitudes at sixty and at the pole, huge and tiny exponents, `nan`, decimal
  commas, misplaced marks, a byte order mark, CRLF, bad UTF-8, and the program's own output.
- **Size:** a number with 20 million digits takes under half a second, and 200,000 northings at
  order 50 take 2 s.
- **The terminal:** the menu, history, Ctrl-C, Ctrl-D, a tiny window, `TERM=dumb`, redirected output,
  and pastes of 5,000 lines, with and without bracketed paste. No line was lost.
- **Files:** a folder or a closed file as input, and a full disk as output. Each is reported.

## 2027-01-07, at 6db6d78
**No bug found.** This looked where the review above didn't, and its four questions still stand.

### For the owner to decide
As above, each reply names what it used, but that may not be what was meant. The most harmful is
first.

1. **A second column changes what a packed latitude means.** Under `angles packed`, `45.30155 0` or
   `45.30155`, Tab, `0.000`, as with a height of zero, counts as two parts. So it's read in decimal
   degrees, and is 22.5 km short, while `45.30155 12.5` is refused. With a point's number in front,
   `12 45.30155` is answered at 12°45'18.093". The ticket does say that two parts are read as before.
   Should a fraction of a degree that's followed by another part be refused while angles are packed?
2. **A decimal comma in a grid's scale becomes a false northing.** After `ellipsoid airy`,
   `grid 53 30, 1,000035` sets a scale of 1 and a false northing of 35 m. `54` is then 55680.199 m,
   where a scale of 1.000035 gives 55647.147 m. It's refused if a false northing follows, or if the
   scale is below 1. Should a false northing with leading zeros, such as `000035`, be refused?
3. **A name that's typed at the menu can choose another ellipsoid.** This widens question 4 above.
   The filter matches scattered characters, so `WGS 1972` leaves only WGS 84's row, though WGS 72 is
   listed. That's 1.3 m at 45°. `grs67`, which isn't listed, selects GRS 80, which is 17 m out there.
   `6378137 1/297` selects WGS 84. The row shows before Enter is pressed, and the commands
   `ellipsoid wgs 1972` and `ellipsoid grs67` are refused. Should the filter go by names alone?
4. **The menu always opens on WGS 84.** On Airy, `ellipsoid` and a second Enter switch to WGS 84.
   Only Esc, Ctrl-C or Ctrl-D leave things as they are. Should it open on the current ellipsoid?

### What was tried
All of it was on the built program.
- **Job control:** Ctrl-Z, `bg` and `fg`, at the prompt and in the menu, kept the settings and the
  half-typed line. Four signals each restored the terminal. A closed terminal ends the program, even
  if it ignores the hang-up signal.
- **Other terminals:** standard error or both outputs in a file, input from one terminal with output
  to another, no controlling terminal, no `TERM`, and the C locale.
- **Editing:** the keypad, Ctrl-R, Alt-Enter, changing a recalled line that has marks, recalling one
  after `angles` changed, 43 names, words and numbers at the menu, and scripts pasted into the menu.
- **Poles:** 15,000 distances and northings at and just short of a pole, against elliptic integrals,
  over 1,500 mixes of settings. They had origins at the poles, axes beside powers of ten, and the
  ends of the range that a refusal prints. None was refused, or outside its bounds.
- **Newton's method:** a million distances at orders 2 to 7, with flattenings from 0.3 to nearly
  one-half, where it might cycle. No run of 40,000 took over 0.4 s, and latitudes never decreased.
- **Sessions:** 1,000 runs of 25 mixed lines ended with the same answers as their accepted settings
  alone, so no query or refused line left a trace.
- **Files:** one through a link, one with no last newline, and a slow pipe that doesn't block were
  read in full. UTF-16, bare CRs, and a byte order mark in mid-file are refused. Two million
  latitudes take 5 s and 2.4 MB.
