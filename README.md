# Barge draft survey

Calculates a barge's cargo weight from six draft readings, taken before and after loading, and the
vessel's hydrostatic table. It shows every intermediate figure, and it won't extrapolate. It can also
say [how much more the barge can take](#room-to-the-load-draft).

    stet build -o tmp/draft-survey
    cd example
    ../tmp/draft-survey vessel.csv table.csv survey.csv

That prints [example/report.txt](example/report.txt), which ends with `Cargo loaded: 2,024.797 t`.

| Exit code | Meaning |
|-|-|
| 0 | The report was printed. |
| 1 | The readings or the load draft are outside the table, or ballast and fuel outweigh the barge. Standard error says why, and there's no report. |
| 2 | The command line or a file is wrong. The message names the file, and the line if it has one. |
| 3 | The report couldn't be written in full. |

## Units and signs
Lengths are in metres, weights in tonnes, and densities in tonnes per cubic metre.

- **Trim** is stern minus bow, so it's positive when the stern is deeper.
- **LCF**, the point that the hull pivots around, is measured from the middle draft marks, or from
  midships if the vessel file has perpendiculars, and is **positive aft**. If your table counts forward
  as positive, or measures from the stern, convert it first. The program can't tell a reversed sign.
  It may be at most [a quarter of the length](#figures-that-are-out-of-range), either way.
- **The marks' positions** are **positive aft** too, at the stern as well as the bow. So marks that are
  between the perpendiculars are positive at the bow and negative at the stern.
- **A change** is after minus before, so cargo is positive when loaded and negative when discharged.

## The files
All three are CSV with a header row. To start, copy those in [example/](example).

A quoted cell may have commas or line breaks, but not both, since that's how rows look between two ditto
marks. A lone CR, a vertical tab, a form feed, U+0085, U+2028 and U+2029 all count as line breaks there.
A real remark with both is refused too, so take out one or the other.

**VESSEL** has the columns `item,value`, and these rows, of which only the last two may be left out.
Four more can be added for [the perpendiculars](#from-the-marks-to-the-perpendiculars).

| Item | Meaning |
|-|-|
| `length_between_marks_m` | From the bow marks to the stern marks. Without perpendiculars, the middle marks are taken to be halfway. |
| `end_weight` | How much the bow and the stern each count in the mean draft. |
| `middle_weight` | How much the middle counts, which has to be more. 1 and 6 give the usual quarter mean. |
| `table_density_t_m3` | The density of the water that the table was made for. |
| `max_side_difference_m` | How far apart port and starboard may be, from 0 to 1,000 m. Without this row, it's 0.5 m. |
| `load_draft_m` | The deepest that the barge is allowed to sit, from 0 to 1,000 m. With this row, the report gives [the room left](#room-to-the-load-draft). |

**TABLE** has the columns `draft_m,displacement_t,tonnes_per_cm,lcf_aft_m`. It needs two rows or
more, with both draft and displacement rising. `tonnes_per_cm` is the weight that sinks the hull one
more centimetre (TPC). It may also have `mtc_tm_per_cm`, for
[the second trim correction](#the-second-trim-correction). Other columns are ignored, unless one
looks like that column under the wrong name.

**SURVEY** has the columns `item,before,after`, and these nine rows:

| Item | Meaning |
|-|-|
| `bow_port_m`, `bow_starboard_m` | The drafts at the bow. |
| `middle_port_m`, `middle_starboard_m` | The drafts at the middle. |
| `stern_port_m`, `stern_starboard_m` | The drafts at the stern. |
| `density_t_m3` | The measured density of the water. |
| `ballast_t`, `fuel_t` | What's on board. Write 0 if there's none. |

## Two further corrections for trim
Each is made only if its inputs are given, and either can be used alone. This example has both:

    ../tmp/draft-survey raked_vessel.csv mtc_table.csv survey.csv

It prints [example/raked_report.txt](example/raked_report.txt), which ends with `Cargo loaded: 2,023.750 t`.

### From the marks to the perpendiculars
A raked barge's marks aren't at its perpendiculars, the two ends that its table is measured between.
Add all four of these rows to the vessel file, and the report gains section 1a.

| Item | Meaning | Example |
|-|-|-|
| `length_between_perpendiculars_m` | From 1 to 1,000 m. Midships is halfway. | 60 |
| `bow_marks_aft_m` | How far the bow marks lie aft of the forward perpendicular. | 4 |
| `middle_marks_aft_m` | How far the middle marks lie aft of midships. | 1.5 |
| `stern_marks_aft_m` | How far the stern marks lie aft of the aft perpendicular. | -2 |

**Forward is negative,** so the example's stern marks are 2 m forward of the aft perpendicular. Each
of the three may be at most a quarter of the length, either way. `length_between_marks_m` has to be
exactly that length − `bow_marks_aft_m` + `stern_marks_aft_m`, which here is 60 − 4 − 2 = 54. The
table's LCF is then measured from midships, and is limited by the length between perpendiculars.

### The second trim correction
Add the column `mtc_tm_per_cm` to the table, and section 4 of the report gains this correction. It's
the moment that changes trim by one centimetre (MTC), in tonne-metres. Every row needs a value above 0
and up to 1,000,000, with at most 3 decimal places, and the table has to span at least 0.5 m of draft.

**A table with no column of that name is refused if another's name begins with "mtc",** counting only
its letters a to z, in either case. That catches `MTC`, `M.T.C.` and the right name with an invisible
character in it. Retype the heading, or remove the column. An unrelated column such as `MT cargo` is
refused too, and needs another name. One such as `MCT` or `moment to trim` is still ignored.

## Room to the load draft
Add `load_draft_m` to the vessel file, and the report gains section 7, which says how many more tonnes
could go on at each visit. The cargo is the same, and is still the last line. With the row
`load_draft_m,3.2` added to the example's vessel.csv, it's:

    7. Room to the load draft               Before              After
      Load draft (m)                         3.200              3.200
      Shallower row
        Draft (m)                            3.000              3.000
        Displacement (t)                 2,658.000          2,658.000
      Deeper row
        Draft (m)                            3.500              3.500
        Displacement (t)                 3,139.500          3,139.500
      At the load draft (t)              2,850.600          2,850.600
      In this water (t)                  2,814.446          2,820.008
        = at the load draft x measured density / table density
      Room left (t, - overloaded)        2,284.255            312.820
        = in this water - corrected for density

So 312.820 t more can go on. **A negative figure is what has to come off,** and the report is still
printed. The barge is taken to be level at its load draft, with its ballast and fuel as they are. So one
that trims, bends or lists may be past its load draft somewhere, and still be shown room.

**You're warned if any reading is deeper than the load draft,** whatever the room's sign. Section 7
then ends with a line for that visit, with "before" ahead of "after":

      Warning: the deepest "after" reading, 3.580 m, is deeper than the load draft.

It changes no figure, and the exit code is still 0. A reading exactly at the load draft gets none. It
goes by the six readings as they're written, so it doesn't see an end that's only too deep beyond its marks.

**The table has to cover the load draft.** If it doesn't, the room would be extrapolated, so the
calculation stops with exit code 1 and there's no report. Leave the row out to get the cargo alone.

## Figures that are out of range
These are mistakes in a file, so the exit code is 2 and there's no report. The limits can't be changed.

**Every row's LCF may be at most a quarter of the length, either way,** ends included, even if the
survey doesn't use that row. That's the length between perpendiculars if it's given, or else between
the marks, so in the example the limit is 13.5 m. It catches a table that's measured from the stern or
the bow. A reversed sign still passes, and so can an LCF in feet. A true row is refused if the hull
really pivots that far out, as it may near the keel. Leave that row out if the survey doesn't need it.

**Every density, measured or the table's, has to be from 0.95 to 1.05,** ends included. That covers
fresh water and the sea, and catches 1.14 typed for 1.014. Brine is refused even if it's measured
correctly, so a barge in a salt lake can't be weighed. A slip inside the range still passes: in the
example, 1.041 for 1.014 adds 67 t.

## Files that contradict themselves
These are mistakes in a file, so the exit code is 2 and there's no report.

**Port and starboard may differ by at most 0.5 m,** at the bow, the middle and the stern, at either
visit. Exactly 0.5 m is accepted. If the barge really lists more, give a higher
`max_side_difference_m` in the vessel file. A lower one catches smaller slips.

**A table's `tonnes_per_cm` has to agree with its slope.** The slope between two neighboring rows is
their rise in displacement divided by their rise in draft in centimetres, unrounded. Both rows'
`tonnes_per_cm` have to be from two thirds of that to one and a half times it, ends included, even if
the survey doesn't use those rows. The slip may be in either row, so check both against the original.

A true table can be refused too, and this limit can't be changed. Don't alter a figure to fit:
- Near the keel, the hull widens quickly. Leave out the row at the keel, and any others that are
  refused and are shallower than the survey needs.
- If the hull's shape changes a lot between two rows, add the rows between them from a fuller table.
- If rows are so close that the rounding of their displacements upsets the slope, keep fewer of them.

**Smaller slips still pass,** and can still be costly. In the example, 2.68 typed for the reading
2.86 takes 63 t off the cargo, and 2685.0 for the displacement 2658.0 adds 20 t.

## The calculation
Steps 1 to 5 are done for each of the two visits.

1. The port and starboard readings are averaged, at the bow, the middle and the stern.
   - With perpendiculars, each mean is corrected by −apparent trim × marks aft / length between marks,
     where apparent trim = stern mean − bow mean. Later steps use these three drafts, even one that's
     below zero, and their length is the one between perpendiculars.
2. Mean draft = (end_weight × (bow + stern) + middle_weight × middle) / (2 × end_weight + middle_weight).
3. Displacement, tonnes per cm and LCF are interpolated at the mean draft, on a straight line between
   the rows on either side. **It stops if the mean draft is outside the table.**
4. The trim correction, trim × LCF / length × 100 × tonnes per cm, is added. **It stops if this step's
   total is outside the table.**
   - With MTC, so is the second: 50 × trim × trim / length × rise in MTC / rise in draft. The rises are
     from the deepest row that's at least 0.5 m shallower than the mean draft, or else the first row, to
     the shallowest that's at least 0.5 m deeper, or else the last. It's negative if MTC falls.
5. The result is multiplied by measured density / table density.
6. Cargo = change in displacement − change in ballast − change in fuel. **It stops if a visit's
   ballast and fuel weigh more than its displacement,** which catches most that are in kilograms.
7. With a load draft, the displacement there is interpolated as in step 3, with no correction for trim
   or for the marks. **It stops if the load draft is outside the table.** For each visit, room left =
   that × measured density / table density − the result of step 5.

Each figure is rounded once, with ties going away from zero: metres to 6 places, tonnes per cm to 4
and tonnes to 3. Later steps use the figure as it's printed, so any line can be redone by hand.

## What's proved, and what's tested
### Proved
The proofs cover reading the files, working out every figure, when there's a warning, and the cargo on
the report's last line. That the report's other lines show the right figures, including the room left,
is only tested.

**Reading,** for any file that's accepted.
- Each number is exactly the one that's written for it. A number that's missing, repeated or unreadable
  is never guessed at. The one default is 0.5 m, when there's no row for `max_side_difference_m`.
- The perpendiculars and the load draft are used whenever the vessel file has them. The vessel and
  survey files have no unknown row or column.
- MTC is used whenever the table has a column named `mtc_tm_per_cm`, in upper or lower case. A table
  without one has no column whose letters begin with "mtc".
- Every row of the table is read, in order, with drafts and displacements rising. Text between two
  quotes counts as one cell, so the proof doesn't cover a row that stray quotes hide.
- Each set of marks is within a quarter of the length from its perpendicular or midships, and the two
  lengths agree. A table with MTC spans at least 0.5 m.
- Each LCF is at most a quarter of the length between the perpendiculars, or the marks if there are none.
- Each density, measured or the table's, is from 0.95 to 1.05.

**The two limits on files that contradict themselves.**
- The calculation is never given a pair of readings that's further apart than this vessel's limit.
- Every table's tonnes per cm agrees with its slopes, and so does the one that's interpolated for the
  trim correction.
- Neither check refuses a figure that's within its limit, or exactly on it.

**The calculation,** for all numbers in the accepted ranges.
- It's given the numbers that were read from the three files that the command line names.
- Each figure is the correctly rounded result of its formula, applied to the figures before it.
- A hull that isn't bent gets its true drafts at the perpendiculars and midships, to within 0.0000015 m,
  wherever its marks are. That's if the pair means are right to 6 places.
- Correcting to the perpendiculars never changes which end is deeper. Without them, the drafts are
  the pair means.
- There's a second trim correction just when the table has MTC, and it uses the two rows that step 4
  names. It can only add weight if MTC rises between them, and only take it away if MTC falls.
- The first trim correction is in tonnes: the tonnes per cm, once for each centimetre that the hull
  is deeper at its pivot than at its middle.
- There's no cargo figure unless, at both visits, the mean draft and the trim-corrected displacement
  are inside the table, and ballast and fuel weigh no more than the barge. Any load draft has to be
  inside the table too. Nothing else stops the calculation.
- The cargo is never more than the whole barge weighed with it on board.
- The mean draft lies among the three drafts, and an interpolated displacement between its rows.
- The first trim correction can only add weight if the pivot is toward the deeper end, and only take it
  away if the pivot is toward the shallower end. Water that's lighter than the table's never adds weight.
- The density correction never changes a weight by more than a ninth, apart from rounding.
- The cargo is zero exactly when ballast and fuel account for the whole change in displacement.
- The room is worked out just when there's a load draft. A load draft that's inside the table never
  changes the cargo, and never stops the calculation.
- A level, unbent barge at exactly its load draft has no room left and isn't overloaded, in any water.
  Level and unbent at a deeper draft, it never has room, and at a shallower one it's never overloaded.

**Printing and exiting.**
- Apart from help, standard output gets at most a title and one report, which is made from that
  calculation and its inputs. Its last line gives the cargo exactly, as loaded or discharged by its sign.
- Section 7 ends with a warning for a visit just when one of its six readings is deeper than the load
  draft. The warning's words and figure are only tested.
- If the calculation stops, an explanation is printed.
- Once the command line is accepted, the exit code is 0 just when the whole report was written, 1
  just when the calculation stopped, and 3 just when the write failed.
- The program can't overflow or crash, whatever is in the files, unless it runs out of memory.

The proofs rely on Stet's libraries, which are proved separately, for what CSV and a decimal number
are. No rule is left to a check at run time.

### Only tested
- **That valid files are accepted.** The tests in src/*_file.tests write random vessels, tables and surveys, with
  their rows, columns, case, spaces, quotes and blank rows varied, and read them back.
- **That a stray quote can't hide a row.** Tests type remarks with quotes into random tables, and expect
  a refusal or else every row unchanged. Two ditto marks have to be refused, with each kind of line break.
- **What's said about a mistake.** The same tests make 14 kinds of mistake at random places, and expect
  a refusal that names the right line. The wording, the exit code 2 and the ends of each number's
  range rest on fixed examples.
- **Which pair of readings or rows is named,** and in what words. test/redo_by_hand.py works that
  out from the rules above. Fixed examples show that a file's other mistakes come first.
- **The other lines of the report, and the explanations.** The function that writes a figure is proved
  to be exact, but not which figure goes beside which label. test/redo_by_hand.py redoes 4,000 random
  surveys in exact fractions, with neither, either and both of the further corrections, and with and
  without a load draft. It compares every word and figure that's printed, and so which sections there
  are. The spacing is only compared with fixed examples.
- **Which two rows are shown** for a draft that's exactly on a row. Either pair gives the same weight.
- **The order of the three files on the command line.**

### Neither
Most mistakes that leave a valid file go unnoticed, so check the report's inputs against your own
records. These can all give a wrong weight with no warning:
- A slip that stays within the limits above, or the same slip on both sides of a pair.
- A wrong ballast, fuel or MTC, a wrong density or LCF that's in range, or a wrong load draft that's
  inside the table.
- A reversed sign on the LCF or on `middle_marks_aft_m`.
- A name for the MTC column whose letters don't begin with "mtc". Look for the second trim correction
  in section 4.
- A file that's cut off inside its last number, or a vessel file that has lost its optional rows.
- A decimal comma in a table's row that also lacks its cell for an ignored column, since the figures
  then shift by a column. It's only caught if they break a limit.
