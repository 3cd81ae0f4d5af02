# Notes

## Open questions
- **What is an actual log worth if it misses the grade that it was cut for?** The spec doesn't
  say. It's paid as the cheapest grade that it does meet, as a mill pays for a reject, and is worth
  nothing if it meets none.
- **How is a log paid for?** By its whole solid volume, overlength included, at the price per cubic
  meter for its length and top diameter. So the best plan often uses the overlength.
- **Should a reading that's too thin be smoothed out too?** The spec names only bumps, and filling
  a dip could suggest a log that's really too thin. So it's believed, and lowers the stem above it.
  If that hides a run of readings by more than 10 mm, and its first and last are over a meter apart,
  there's a warning. A single hidden reading gets none: with only 30 mm at the butt (for 300) and
  150 mm at 15 m, the stem is worth nothing. A limit on a bump's height would catch that.
- **Is a swelling that's no thicker than the readings below it a bump?** It can't be told from a
  stem that tapers slowly there, so it's believed, and so is the reading at the butt. Rule 4 doesn't
  cover those. With readings a meter apart, 155, 155 and 135 mm can pass a sawlog whose top is really
  145. A fitted taper curve would remove more swellings, but would change true readings too.
- **How thick is a stem whose top readings are a bump?** The diameter below them goes on to the top,
  which is the most that it could be, so rule 4 doesn't cover this either. With 165, 155 and 170 mm
  a meter apart, the top is taken for 155. Continuing the taper would give 145, and no sawlog.
- **Should a grade that's never used get a warning?** One whose species is misspelled in the price
  list, or whose `max_diameter_mm` is under its thinnest top, is silently left out of the best plans,
  so the losses look smaller. A warning would also come on any day without that species.
- **May two unused columns have the same heading?** They're refused, like any two. They could be
  ignored.

## Rules that must always hold
1. Logs, saw cuts and waste add up to the stem's length in whole centimeters.
2. Every suggested log meets its grade's length, diameter and defect limits.
3. The suggested plan is never worth less than my own valid cuts, or than any other valid plan.
4. A branch bump never makes a log look thicker: the smoothed stem never widens toward its top,
   and is never thicker than what was measured.
5. The stems on which I lost most come first, and none is left out unless I ask.
6. A mistake in my files is reported, and never turns into a chart or costs me a file.

## Other rules
- Stems, species, grades, defects and column headings match in any case, and species, grades and
  defects are shown in lower case. Other columns are ignored, but two with the same heading are a
  mistake.
- A row with nothing but spaces and separators is ignored, even above the headings.
- A file that isn't UTF-8 is read as Latin-1.
- Readings and defect zones may come in any order. Two readings at one position are a mistake.
- The first mistake stops the run. A piece or a zone that goes past its stem's top is one, and so is
  a stem with no readings, or a grade that the price list doesn't have for that species.
- A length may be up to 150 m, a diameter up to 15 m, and a price up to €100,000 per m³.
- Volume is added up a centimeter at a time, as cut cones with π as 355/113. Each is rounded down to
  a cubic millimeter, and the log to a cubic centimeter.
- A stem with no cuts was all wasted. One of a species that has no grades is worth nothing.
- Overlapping zones of one defect count once. A log may end exactly where a zone begins.
- A species or a defect that the price list never mentions gets a warning. Warnings go to standard
  error and in the stem's panel, and don't change the exit code.
- A reject that's too thin is told the thinnest top that has a price at its length.
- Only cuts at a log's ends count as saw cuts, so one between two offcuts counts as waste. Where
  less than a kerf is left, as at the very top, the saw takes just that.
- If the actual plan is as good as any, and all its logs are worth something, it's the suggestion.
- Equal losses keep the order of the stems file.
- All panels have the same length scale, and each has its own diameter scale.
- `--out` can't name one of the inputs, and no option may be given twice.
