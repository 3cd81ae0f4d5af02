# Notes

## Open questions
- **What is an actual log worth if it misses the grade that it was cut for?** The spec doesn't
  say. It's paid as the cheapest grade that it does meet, as a mill pays for a reject, and is worth
  nothing if it meets none.
- **How is a log paid for?** By its whole solid volume, overlength included, at the price per cubic
  meter for its length and top diameter. So the best plan often uses the overlength.

## Rules that must always hold
1. Logs, saw cuts and waste add up to the stem's length in whole centimeters.
2. Every suggested log meets its grade's length, diameter and defect limits.
3. The suggested plan is never worth less than my own valid cuts, or than any other valid plan.
4. A branch bump never makes a log look thicker: the smoothed stem never widens toward its top,
   and is never thicker than what was measured.
5. The stems on which I lost most come first, and none is left out unless I ask.
6. A mistake in my files is reported, and never turns into a chart or costs me a file.
