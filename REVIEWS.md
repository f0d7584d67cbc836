# Reviews

## 2027-01-07, at d9a196c
**No bug found.**

### For the owner to decide
Each of these can give an answer for a latitude or an ellipsoid that the user didn't mean. The answer
does name the one that it used. The most harmful is first.

1. **The degree mark, under `angles packed`** (the open question in NOTES.md). `45.30155°` is read as
   45°18'05.58", so its arc is 22.5 km short of `45.30155`'s. A file of packed numbers with marks
   would be misread throughout. The other way round, an answer's `45.50430555556°` that's copied
   without its mark is read as 45°50'43.06", which is 38 km away. README.md gives both. Should a
   marked number be refused while angles are packed, unless it has the 11 places that answers print?
2. **A piped run goes on after a refused setting.** `angles packed # DD.MMSS` is refused, and
   `45.30155` on the next line is then answered in decimal degrees. After `ellipsoid wgs 72`, the
   rest is answered on WGS 84. Standard error and the exit code say so, as README.md promises, but
   the saved output looks complete. Should a refused setting stop a piped run?
3. **At a terminal, the Tab key is dropped.** `1`, Tab, `5.5` shows as `15.5`, and is answered at
   15°30', where the same line in a pipe is 1°05'30". That also happens to spreadsheet columns that
   are pasted into a terminal without bracketed paste. With it, tabs are kept.
4. **A latitude that's typed at the opening menu can choose an ellipsoid.** Typing filters the menu's
   rows, numbers included, so `45` and Enter selects Clarke 1880, and `30` selects Everest. So does
   `80`, rather than GRS 80. Each short name selects its own row.

A final `s` is still south, so `45 30 15s` is in the southern hemisphere. The owner has settled that.

### What was tried
All of it was on the built program.
- **Bounds:** 20,000 latitudes, typed in every form, and their true arcs or northings, against
  elliptic integrals to 45 digits. They were spread over 1,000 mixes of ellipsoid, order, tolerance,
  grid, unit and `angles`, up to the ends of each range. No answer was outside its bounds, no verdict
  was false, and no true length was refused. The worst northing or arc used 99.9% of its bounds.
- **Neighbors:** 380,000 latitudes in runs 0.0000001" apart, at the equator, the poles and between,
  on extreme ellipsoids and grids. Printed lengths always increased, and gave back their latitudes.
- **Odd text:** packed latitudes at sixty and at the pole, huge and tiny exponents, `nan`, decimal
  commas, misplaced marks, a byte order mark, CRLF, bad UTF-8, and the program's own output.
- **Size:** a number with 20 million digits takes under half a second, and 200,000 northings at
  order 50 take 2 s.
- **The terminal:** the menu, history, Ctrl-C, Ctrl-D, a tiny window, `TERM=dumb`, redirected output,
  and pastes of 5,000 lines, with and without bracketed paste. No line was lost.
- **Files:** a folder or a closed file as input, and a full disk as output. Each is reported.
