# Reviews

## 2027-01-07, after `--margin` (c6cef7b)
I found no wrong plan, sum or ranking, no panic and no lost file. There's one very small bug.

### What I tried
- 15,000 small random stems against a model of my own, with overlapping windows, prices of 0, ties,
  defects, rejects, kerfs of 0 to 5 and margins of 0 to 15000. Every value, cause and rank agreed, as
  did her rows of the logs table and the day's totals. Step 3 was skipped on 104, and step 4 on 225.
- 4,500 more with a margin of 0. The chart and the logs table were as before `--margin`, to the byte.
- Odd names and numbers, quotes, line ends, encodings, repeated rows and JSON keys, and wrong options.
- Files cut short, pipes, a full disk, its own table as input, and `--out` as a link to an input.
- The largest stem (2 s), 15,000 zones on one stem (2 s), and a day of 5,000 stems (11 s).
- A picture of the example day with a margin of 2.

### Bug
**A name of several lines can be altered.** In the stems file, name a stem `"a⏎;⏎b"`, where ⏎ is a
line feed. `--table stems` should write the same name, since NOTES.md says that a name in a table is
never altered. It writes `"a⏎⏎b"`, without the semicolon. No value changes, and such a name is unlikely.

### For the owner to decide
These follow the rules as they're written, but could cost you money. None gets a warning.

The stems are pine, and `0:300` is a reading of 300 mm at 0 cm. A sawlog is 490 to 494 cm, with a top
of 150 mm, at €80. Pulpwood is 270 to 560 cm, with a top of 60 mm, at €30 and `"rot": 0`.

1. **A margin can hide a large loss that you could have avoided** (the open question in NOTES.md).
   Readings `0:300 1100:300`, rot from 490 to 500 cm, and the cuts 490 sawlog, 8 waste, 300 pulpwood
   and 290 pulpwood. With no margin, €15.43 is lost. With `--margin 2` nothing is, and the chart says
   "€40.20 of a possible €40.20". Yet your first log and then a sawlog of 492 cm would bring €55.52.
2. **A margin can still suggest a sawlog at the very end of its window, where you cut no sawlog.**
   Readings `0:230 500:190`, the cut 494 pulpwood, and `--margin 2`. The Best band is your log,
   regraded as a sawlog of 494 cm for €13.69. One of 492 cm would bring just 4 cents less. Nothing
   marks it as lacking the margin, and the chart says "Lengths are chosen with a margin of 2 cm".
3. **A log that has the margin can be a reject if it's 1 cm out.**
   - At a diameter limit: with `0:200 492:150 600:130` and `--margin 2`, it suggests a sawlog of 492 cm
     for €9.47. At 493 cm that's too thin, and is paid €3.55.
   - Where windows overlap: take only a sawlog with lengths `[430, 460]`, an overlength of 40 and prices
     `[80, 0]`. With `0:300 600:300` and `--margin 5`, it suggests 459 cm for €25.95. At 460 cm that's
     worth nothing.
4. **A wrong reading can hide a loss, or make one up.**
   - Too thin, by 50 mm or less: `0:200 400:190 500:185`, cut as 500 pulpwood, loses €7.18. With 140
     typed for 190, it loses nothing.
   - At either end: `0:300 1000:200`, cut as 492 sawlog, loses €15.90. If the file is cut short, so that
     200 is 20, it loses €1.13. With 3000 typed for 300, it loses €316.63.
5. **A swelling can get a sawlog suggested whose real top is too thin.** `0:200 400:155 500:154 600:133`
   gets a sawlog of 494 cm with a top of 154 mm, where the taper points to about 145. So does a bump at
   the top, as in `0:200 400:152 500:160`, with a top of 152 mm.
6. **A grade that no log can meet may be accepted, and so hide a loss.** Take only a sawlog with a price
   of 0 from 150 mm and €80 from 180 mm, and type 160 for its `max_diameter_mm`. An uncut stem of
   `0:300 1000:200` then loses nothing.
7. **Ditto marks in an unused column can hide a log.** If two rows of the cuts file each have just `"`
   in a last column of notes, CSV makes that one long note, and the second row's log isn't counted.

## 2027-01-07, a second look at the same program (0273c99)
I found no wrong plan, sum or ranking, no panic and no lost file. There are two more very small bugs.
Cases 8 and 9 below matter more than either.

### What I tried
- The wording of 7,869 rejects' remarks and 3,736 bump warnings, on 6,000 random stems, against a model
  of my own. All agreed.
- 4,000 suggested plans given back as her cuts. Each had no reject and was suggested again, except for
  43 that can't be entered (case 12). Shuffling readings, zones and grades changed no value or cause.
- Two days' charts in Chromium, one with twenty grades. None of their 20,000 labels overlaps another
  or is cut off. With twenty grades some colors look alike, such as the 7th and the 20th.
- Saves that are killed, run three at once or hit a size limit, inputs replaced during a run, closed
  streams, and odd paths for `--out`. The saved chart was always whole, and no input was touched.
- Mixed encodings, control characters in names, and misspelling each of the example's defect limits.
- 1,500 stems with a reading at every centimeter (4 s), with twenty grades for each species (22 s),
  and with pulpwood's 291 lengths listed one by one (22 s).

### Bugs
1. **A file is refused for lacking a column that it has.** Begin the stems file with UTF-8's byte order
   mark, as a spreadsheet does, and the headings `stem,species,position_cm,diameter_mm,note`. Add the
   rows `1,pine,0,300,` and `1,pine,1000,200,hyvä`, with that ä in Latin-1. It should be read, as it is
   without the mark, or else be refused for its encoding. It exits with 1 and says "there's no column
   stem", the same misleading refusal that the owner had mended for UTF-16.
2. **A name with ß is respelled.** Name a species `weißtanne`, or a grade `großholz`. The tables should
   write those, since NOTES.md says that such names are shown in lower case, and are never altered.
   They write `weisstanne` and `grossholz`. No value changes, and Finnish names aren't affected.

### For the owner to decide
These too follow the rules as they're written, and none gets a warning. The stems are pine, and the
prices are those in example/prices.json.

8. **A defect that's misspelled in just one grade can hide a loss.** Readings `0:230 500:190`, crook
   from 200 to 210 cm, and the cut 500 pulpwood lose €8.51. Type `crok` for `crook` in the pine sawlog's
   `max_defect_cm`, and the chart says "Nothing lost". Pulpwood still mentions crook, so there's no
   warning of that, and none of `crok`. On the example day, misspelling that grade's `dry branches`
   turns €47.95 lost into €36.89.
9. **With few readings, one more millimeter can turn a good sawlog into a reject.** Readings
   `0:190 500:190 1000:100`, cut as 492 sawlog and 500 pulpwood, are paid €13.73. With 191 at 500 cm,
   that reading is dropped as a bump, and they're paid €5.05. The chart says "the top is 145 mm, and has
   to be 150", though you measured 191 mm just 8 cm above it.
10. **Rows that are missing from the cuts file, or repeated, are believed.** Leave stem 104's rows out of
    example/cuts.csv, and it goes from €1.51 lost to €52.87, and comes first. For `0:300 1000:200`, the
    cut 492 sawlog loses €22.44, but only €6.64 if its row is there twice.
11. **A suggested log can be thicker than its grade allows, at a bump.** With
    `0:595 190:590 200:630 210:589 560:570`, it suggests a butt log from 0 to 554 cm for €170.63. That
    has the reading of 630 mm in it, and the limit is 600. README.md says only that the real stem may
    be thinner than the smoothed one.
12. **About one suggested plan in a hundred can't be entered as your cuts.** With `0:300 990:250` and rot
    from 494 to 496 cm, it suggests butt logs at 0 to 494 and 496 to 990 cm, with two saw cuts side by
    side between them. An offcut of 0 cm is refused. Without one, the second log is a reject, and
    €19.72 is lost.
