# Barge draft survey

This command works out the weight of a barge's cargo from how deep the barge sits before and after
loading. It shows every intermediate figure, and it stops rather than extrapolate.

A **draft** is how deep the hull sits in the water. A surveyor reads it from painted marks on both sides,
at the bow, the middle and the stern. **Trim** is the stern's draft minus the bow's, so it's positive
when the stern is deeper. A barge's **hydrostatic table** gives its displacement, or total floating
weight, at each draft.

## Running a survey

    stet build -o tmp/draft-survey
    cd example
    ../tmp/draft-survey vessel.csv table.csv survey.csv

That prints [example/report.txt](example/report.txt), which ends with `Cargo loaded: 2,024.797 t`.

| Exit code | Meaning |
|-|-|
| 0 | The report was printed. |
| 1 | [The calculation stopped](#when-the-calculation-stops), and standard error says why. |
| 2 | The command line or [a file is wrong](#when-a-file-is-refused). The message names the file, and the line if it has one. |
| 3 | The report couldn't be written in full. |
| 101 | The text of `--help` couldn't be written. |

### The three files
The files are CSV with a header row, in metres, tonnes and tonnes per cubic metre. To start, copy those
in [example/](example).

**The vessel file** has the columns `item,value`, and these rows.

| Item | Meaning |
|-|-|
| `length_between_marks_m` | The distance from the bow marks to the stern marks. The middle marks are taken to be halfway. |
| `end_weight` | How much the bow and the stern each count in the mean draft. |
| `middle_weight` | How much the middle counts. 1 and 6 give the usual quarter mean. |
| `table_density_t_m3` | The density of the water that the table was made for. |

**The table** has a row for each draft, and these columns. Others are ignored.

| Column | Meaning |
|-|-|
| `draft_m`, `displacement_t` | The draft, and what the barge weighs there. |
| `tonnes_per_cm` | The weight that sinks the hull one more centimetre (TPC). |
| `lcf_aft_m` | How far aft of the middle marks the hull pivots (LCF). **Forward is negative.** If your table counts the other way, or measures from an end, convert it first. |

**The survey** has the columns `item,before,after`, one for each visit to the barge, and these rows.

| Item | Meaning |
|-|-|
| `bow_port_m`, `bow_starboard_m` | The drafts at the bow. |
| `middle_port_m`, `middle_starboard_m` | The drafts at the middle. |
| `stern_port_m`, `stern_starboard_m` | The drafts at the stern. |
| `density_t_m3` | The measured density of the water. |
| `ballast_t`, `fuel_t` | What's on board. Write 0 if there's none. |

### The calculation
The report has a section for each step, and the first five are done for each visit.

1. The port and starboard readings are averaged, at the bow, the middle and the stern.
2. The mean draft is (end_weight × (bow + stern) + middle_weight × middle) / (2 × end_weight + middle_weight).
3. Displacement, tonnes per cm and LCF are interpolated at the mean draft, on a straight line between
   the rows on either side.
4. The trim correction, trim × LCF / length × 100 × tonnes per cm, is added. The length is the one
   between the marks.
5. The result is multiplied by measured density / table density.
6. The cargo is the change in displacement, less the changes in ballast and fuel. A change is after
   minus before, so a discharge is negative.

Each figure is rounded once, with ties going away from zero: metres to 6 places, tonnes per cm to 4
and tonnes to 3. Later steps use the figure as it's printed, so any line can be redone by hand.

## Optional inputs
Each of these can be used without the others. This example has the first two, and prints
[example/raked_report.txt](example/raked_report.txt), which ends with `Cargo loaded: 2,023.750 t`.

    ../tmp/draft-survey raked_vessel.csv mtc_table.csv survey.csv

### Perpendiculars
A raked barge's marks aren't at its perpendiculars, the two ends that its table is measured between.
To correct for that, add these four rows to the vessel file. **Forward is negative** for all three sets
of marks, even at the stern.

| Item | Meaning | Example |
|-|-|-|
| `length_between_perpendiculars_m` | The distance between the two. Midships is halfway. | 60 |
| `bow_marks_aft_m` | How far the bow marks lie aft of the forward perpendicular. | 4 |
| `middle_marks_aft_m` | How far the middle marks lie aft of midships. | 1.5 |
| `stern_marks_aft_m` | How far the stern marks lie aft of the aft perpendicular. | -2 |

Section 1a of the report then corrects each pair's mean by −apparent trim × marks aft / length between
marks, where the apparent trim is the stern's mean minus the bow's. Later steps use these drafts, even
one that's below zero. The length in the trim corrections and the limits is then the one between
perpendiculars, and the table's LCF is measured from midships.

### The second trim correction
The table's column `mtc_tm_per_cm` gives the moment that changes trim by one centimetre (MTC), in
tonne-metres. With it, step 4 also adds 50 × trim × trim / length × rise in MTC / rise in draft, which is
negative if MTC falls. The rises are from the deepest row that's at least 0.5 m shallower than the mean
draft, or else the first row, to the shallowest that's at least 0.5 m deeper, or else the last.

### The load draft
The vessel's item `load_draft_m` is the deepest that the barge may sit. With it, section 7 says how many
more tonnes could go on at each visit. Here that's 312.820 t after loading.

    (cat vessel.csv; echo load_draft_m,3.2) > ../tmp/vessel.csv
    ../tmp/draft-survey ../tmp/vessel.csv table.csv survey.csv

The room left is the table's displacement at the load draft × measured density / table density, less
the result of step 5. **A negative figure is what has to come off.**

That takes the barge to be level, with its ballast and fuel as they are. One that trims, bends or lists
may be past its load draft somewhere and still be shown room, so section 7 warns of any visit with a
reading that's deeper than the load draft. The exit code is still 0.

### The limit on a list
The vessel's item `max_side_difference_m` says how far apart port and starboard may be, and is 0.5 m if
it's left out. Raise it if the barge really lists more, or lower it to catch smaller slips.

## Limits and refusals
There's no report in any of these cases. A range includes its ends, unless it says "above".

### When the calculation stops
- A mean draft is outside the table, or the total of step 4 is.
- A visit's ballast and fuel weigh more than the barge. That catches most that are in kilograms.
- The load draft is outside the table. Leave it out to get the cargo alone.

### When a file is refused
Every row of the table is checked, even if the survey doesn't use it.

| Figure | Range | Decimal places |
|-|-|-|
| Drafts, the load draft and `max_side_difference_m` | 0 to 1,000 m | 6 |
| The two lengths | 1 to 1,000 m | 6 |
| LCFs and the marks' positions | A quarter of the length, either way | 6 |
| Displacement, ballast and fuel | 0 to 10,000,000 t | 3 |
| Tonnes per cm | Above 0, up to 10,000 | 4 |
| MTC | Above 0, up to 1,000,000 | 3 |
| Densities | 0.95 to 1.05 | 6 |
| `end_weight` and `middle_weight` | 0 to 1,000, and the middle's has to be more | 6 |

- Nothing that's needed may be missing, empty or repeated, and the vessel and survey files may have no
  unknown item or column. A number may have no commas or units, and one with too many places isn't rounded.
- Port and starboard may differ by at most `max_side_difference_m`, at each place and visit.
- The four rows for the perpendiculars go together. `length_between_marks_m` has to be exactly their
  length − `bow_marks_aft_m` + `stern_marks_aft_m`.
- The table needs two rows or more, with both draft and displacement rising. With MTC, it has to span
  at least 0.5 m.
- The slope between two neighboring rows is their rise in displacement per centimetre of draft,
  unrounded. Both rows' `tonnes_per_cm` have to be from two thirds of that to one and a half times it.
- A table without `mtc_tm_per_cm` may have no column whose name begins with "mtc", counting only its
  letters a to z, in either case. That catches `M.T.C.`, and the right name with an invisible character in it.
- A quoted cell may have commas or line breaks, but not both, even in an ignored column, since that's how
  rows look between two ditto marks. LF, CR, a vertical tab, a form feed, U+0085, U+2028 and U+2029
  are all line breaks there.

A true file can be refused too. Don't alter a figure to fit.
- Near the keel, the hull may widen too quickly or pivot too far out. Leave out those rows if the survey
  doesn't need them.
- If the hull's shape changes a lot between two rows, add rows from a fuller table. If rows are so close
  that rounding upsets their slope, keep fewer.
- Rename an unrelated column such as `MT cargo`, and keep a remark that has commas on one line.
- Brine is too dense, so a barge in a salt lake can't be weighed.

## How far to trust it
### What's proved
The proofs rely on Stet's libraries for what CSV and a decimal number are. No rule is left to a check at
run time, and no file can make the program overflow or crash, unless it runs out of memory.

**Any files that are accepted are read as they're written.**
- The calculation is given exactly the numbers in the three files, with every row of the table in order
  and every optional input that's there. The one default is the 0.5 m for a list. Text between two quotes
  counts as one cell, so this doesn't cover a row that stray quotes hide.
- The files keep to the limits on unknown rows and columns, port and starboard, the marks, the two
  lengths, LCFs, densities, the table's order, span and slopes, and columns that look like MTC.
- The interpolated tonnes per cm agrees with its slope too. The checks of slopes and of port and starboard
  never refuse a figure that's within its limit.

**The calculation is right for all numbers in the accepted ranges.**
- Each figure is the correctly rounded result of its formula, applied to the figures and rows that are
  named above. Each optional step is made just when its inputs are given.
- It stops in just the three cases above.
- A hull that isn't bent gets its true drafts at the perpendiculars and midships to within 0.0000015 m,
  if its pair means are right to 6 places. That correction never changes which end is deeper.
- The mean draft lies among the three drafts, and an interpolated displacement between its rows.
- The first trim correction is in tonnes. It can only add weight if the pivot is toward the deeper end,
  and only take it away if the pivot is toward the shallower. The second can only add weight if MTC
  rises, and only take it away if MTC falls.
- Water that's lighter than the table's never adds weight, and no water changes a weight by more than a
  ninth, apart from rounding.
- The cargo is never more than the whole barge weighed with it on board. It's zero exactly when ballast
  and fuel account for the whole change in displacement.
- A load draft that's inside the table never changes the cargo. A level, unbent barge has no room left at
  exactly that draft, in any water. Deeper, it never has room, and shallower, it's never overloaded.

**What's printed comes from that calculation.**
- Apart from help, standard output gets at most a title and one report. Its last line gives the cargo
  exactly, as loaded or discharged.
- A visit gets a warning just when one of its six readings is deeper than the load draft.
- A stop is always explained. Once the command line is accepted, the exit codes 0, 1 and 3 mean just what
  their table says.

### What's only tested
- **Valid files are accepted.** Tests write random files in varied ways, and read them back.
- **A stray quote can't hide a row.** Tests type quotes and ditto marks into random tables.
- **A mistake is reported rightly.** Tests make 14 kinds of mistake at random places, and expect the right
  line. The wording, the order of mistakes, the exit code 2 and the ends of each range rest on examples.
- **The report's other lines, the warning and the explanations show the right figures and words.**
  test/redo_by_hand.py redoes 4,000 random surveys in exact fractions, and compares all that's printed,
  including which pair of readings or rows is named or shown. The spacing is only compared with examples.
- **The command takes its three files in the order that's shown.**

### What goes unnoticed
Most mistakes that leave a valid file go unnoticed, so check the report's inputs against your own
records. Any of these can give a wrong weight with no warning.
- A reading, a figure in the table, a density, ballast, fuel or the load draft is wrong but within its
  limits, or both sides of a pair have the same slip. In the example, 2.68 for the reading 2.86 takes
  63 t off the cargo, and 1.041 for the density 1.014 adds 67 t.
- The table is in short tons or cubic metres, or its LCFs are in feet.
- The table has too few rows. With only its first and last, the example gains 24 t.
- The sign of the LCF or of `middle_marks_aft_m` is reversed.
- The end marks are exchanged, as 2 and -4 for 4 and -2, so that the lengths still agree.
- The MTC column has a name such as `MCT`, and is ignored. Look for the second correction in section 4.
- A file is cut off inside its last number, or the vessel file has lost its optional rows.
- A row of the table has a decimal comma and also lacks its cell for an ignored column, so that its
  figures shift by a column.

The warning about the load draft goes by the readings, so it misses an end that's only too deep beyond
its marks.
