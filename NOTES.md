# Notes

## Rules that must always hold
1. Logs, saw cuts and waste add up to the stem's length in whole centimeters.
2. Every suggested log meets its grade's length, diameter and defect limits.
3. The suggested plan is never worth less than my own valid cuts, or than any valid mix of my own
   logs and new logs that have the margin.
4. A branch bump never makes a log look thicker: the smoothed stem never widens toward its top,
   and is never thicker than what was measured. A bump is a reading that's thicker than one below it.
5. The stems on which I lost most come first, and none is left out unless I ask.
6. A mistake in my files is reported, and never turns into a chart or a table, or costs me a file.
7. A stem with a reading more than 50 mm over its smoothed diameter always has a warning about its
   readings.
8. A species that's in only one of my price list and my stems is always named in a warning. On a day
   with zones, so is a defect that's in only one of my price list and my zones.
9. A warning never changes a plan, a value, the order of the stems or the exit code.
10. No cause is ever negative, and a stem's four causes add up to its loss, to the cent.
11. Over the whole day, the chart and both tables agree on what each plan is worth.
12. No length that the program chooses is nearer to an end of its window than its grade's margin,
    which is `--margin` or half its overlength, rounded down, whichever is less. A log that stays
    where I cut it isn't chosen.
13. The margin never changes what my own logs are paid, or which of them are rejects.
14. No row of my files is ever swallowed by another.

## Other rules
Reading the files and the options:
- Stems, species, grades, defects and column headings match in any case. Other columns are ignored,
  but two with the same heading are a mistake, even if neither is used.
- A row with nothing but spaces and separators is ignored, even above the headings.
- A line break is a line feed or a carriage return. A cell that has one is reported on the line where
  its row begins, ahead of that row's other mistakes. A quote that's never closed is reported as such.
- Readings and defect zones may come in any order. Two readings at one position are a mistake.
- The first mistake stops the run. A piece or a zone that goes past its stem's top is one, and so is
  a stem with no readings, or a grade that the price list doesn't have for that species.
- No option may be given twice.

Values and plans:
- Volume is added up a centimeter at a time, as cut cones with π as 355/113. Each is rounded down to
  a cubic millimeter, and the log to a cubic centimeter.
- A log's overlength is paid for too, so the best plan often uses all of it that the margin allows.
- A stem of a species that has no grades is worth nothing.
- Overlapping zones of one defect count once. A log may end exactly where a zone begins.
- Where less than a kerf is left beside a log, as at the very top, the saw takes just that.
- A suggestion that keeps logs of mine leaves out any worthless ones.
- Unless my own plan is the suggestion, a tie in step 3 or 4 of the causes goes to a plan in which all
  the wood that's cut anew has the margin, and then to the plan of the step before.
- Equal losses keep the order of the stems file.

Warnings:
- The price list's species that have no stems are named after the stems' warnings, and then its
  defects that have no zones. Each is named once, in the order of first mention. Every grade counts,
  even one that's turned off or has no stems, and so does a stem that `--worst` doesn't draw.

The chart and the tables:
- Species, grades and defects are shown in lower case, with ss for ß. Apart from that, a name in a
  table is never altered, so a spreadsheet may read one such as `007` or `=1` as a number or a formula.
- A reject that's too thin is told the thinnest top that has a price at its length.
- Only cuts at a log's ends count as saw cuts, so one between two offcuts counts as waste.
- All panels have the same length scale, and each has its own diameter scale.
- The day's loss by cause shows all four causes, even those that are 0.
- All species' bars share one scale, so a species with little wood has short bars.
- A bar's share is rounded down to a tenth of a percent, and is left out if its species has no volume.
- A log that meets a grade counts under it in the bars and the table, even if it's paid under a cent.
- A stems file that's separated by tabs or bars gets a table with commas. The other files'
  separators make no difference.
