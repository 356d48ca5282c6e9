# Reviews
Each review describes the commit that it names. Bugs 1 and 2 have since been fixed, and README.md says
which slips still pass.

## 2027-01-06, at 73982b6
Two bugs, both in reading the table. Each gives a wrong cargo with exit code 0, but needs an unusual
character in the file. None was found in the calculation.

### What was tried
- 6,000 random surveys, with and without perpendiculars, MTC and a load draft, and with many drafts
  exactly on a row. Every exit code, cargo and room matched a separate model in exact fractions.
- Load drafts on and just past the table's ends, the largest figures, and odd spellings of a number.
- Line endings, encodings, ditto and inch marks, a file given twice over, files in the wrong order,
  and each file cut off at every byte.
- Links, pipes, the report fed back in, a file name with a line break, and a full or closed output.
- A table of 1,000,001 rows, one of 300,000 columns, and a number of 20 MB. Each took under a second.

The inputs below are the files in example/, with the changes given. **The trimmed survey** is
survey.csv with its after readings changed to 2.10 and 2.14 at the bow, and 3.58 and 3.54 at the stern.

### Bug 1: a no-break space beside `mtc_tm_per_cm` drops the second trim correction
**Input.** A no-break space (U+00A0) before or after that name, as when a heading is pasted from a PDF
or a web page. On screen, the name looks right.

    sed 's/mtc_tm_per_cm/&\xc2\xa0/' mtc_table.csv > t.csv
    draft-survey raked_vessel.csv t.csv survey.csv

**Right answer.** Exit code 2 and no report. NOTES.md says that a no-break space beside a name is
refused, and it is beside each of the table's other four names.

**What it did.** Exit code 0, no warning, no second correction, and `Cargo loaded: 2,023.615 t`, where
the same table without the space gives 2,023.750 t. With the trimmed survey it's 1,989.203 t in place
of 2,003.016 t, which is 13.8 t short.

### Bug 2: two ditto marks still hide a row, if the line between them ends in a lone CR
**Input.** table.csv with a `remarks` column, a `"` as the remark on the 2.50 m and 3.00 m rows, and CR
in place of LF at the end of the 2.50 m row only. Such a mix of line endings is rare.

    sed -e '1s/$/,remarks/' -e '2,$s/$/,/' -e '6,7s/$/"/' table.csv | sed '6{N;s/\n/\r/}' > t.csv
    draft-survey vessel.csv t.csv survey.csv

**Right answer.** Exit code 2 and no report. NOTES.md refuses a quoted cell with both a comma and a line
break, so that a stray quote can't hide a row. The file is refused with LF there, and also with the CR
but no ditto marks.

**What it did.** Exit code 0 and no warning. It lost the 3.00 m row, interpolated from 2.5 to 3.5 m,
and printed `Cargo loaded: 2,028.823 t`. The true cargo is 2,024.797 t.

### For the owner to decide
These aren't counted as bugs, since README.md or NOTES.md allows for them, but each could hurt.

**A load draft outside the table holds back the cargo.** With `load_draft_m,3.500001`, there's exit
code 1 and no report, though the ticket accepts any value up to 1,000 m. NOTES.md has this question.

**A barge with one end deeper than its load draft is shown room.** With `load_draft_m,3.2`, the trimmed survey
has its stern at 3.56 m, and is shown 319.174 t of room.

**These slips all give exit code 0 and no warning.** Rows marked * use raked_vessel.csv and mtc_table.csv.

| Slip | Cargo (t) | True cargo (t) |
|-|-|-|
| The same slip on both sides: 1.86 and 1.90 for 2.86 and 2.90 | 1,336.200 | 2,024.797 |
| The density 1.14 for 1.014. Up to 2 is accepted, far above any sea water | 2,336.341 | 2,024.797 |
| The reading 2.68 for 2.86 | 1,962.082 | 2,024.797 |
| vessel.csv cut off in its last number, so that 1.025 is 1.0 | 2,074.221 | 2,024.797 |
| * The vessel file cut off after its fifth line, which loses the perpendiculars (trimmed survey) | 2,030.875 | 2,003.016 |
| * The MTC 570 for 57 | 2,043.800 | 2,023.750 |
| The displacement 2685.0 for 2658.0 | 2,044.562 | 2,024.797 |
| * Every LCF's sign reversed (trimmed survey) | 2,021.594 | 2,003.016 |
| * The MTC column named `mtc` (trimmed survey) | 1,989.203 | 2,003.016 |
| * `middle_marks_aft_m` reversed | 2,025.682 | 2,023.750 |
| The LCF `-0,36` for -0.36, in a row that lacks its cell for an ignored column | 2,025.905 | 2,024.797 |

A wrong load draft inside the table passes too: 3.4 for 3.2 shows 503.353 t of room, and not 312.820 t.

## 2027-01-06, second review, at 52d8a46
No new bug. The code is the same as at the review above, and both of its bugs are still there.

### What was tried
- 300 modelled raked barges, trimmed by up to 1.5 m, with the true weight found from the hull's shape
  and not from the program's formulas. Every cargo and room was right to within 0.1% of the cargo.
  Swapping the visits only reversed the cargo's sign, and turning the barge end for end changed nothing.
- 40,000 files with one to three characters added or removed, against a separate reader written from
  the rules. 15 that it refused were accepted because of bugs 1 and 2. The only other difference was
  harmless: a line of nothing but U+2028 counts as blank.
- Tables as spreadsheets and yards give them: semicolons, tabs, a title or units row, deepest row first,
  `"2,658.0"`, `0.36F` and Windows-1252 were all refused. Empty columns and rows were passed over.
- The 23 given cases, odd command lines and file names, `..` after a link, signals in the middle of a
  read, a slow reader of the output, and a limit on the output's size.
- Up to 49 MB of blank cells, doubled quotes or quoted line breaks. Each took under half a second.

### More on bug 1
A no-break space isn't the only invisible character that drops the second trim correction. So does a
zero-width space (U+200B) or a vertical tab after `mtc_tm_per_cm`, or a second byte-order mark when
that's the first column. With this table, the trimmed survey again gives 1,989.203 t for 2,003.016 t.

    sed 's/mtc_tm_per_cm/&\xe2\x80\x8b/' mtc_table.csv > t.csv

### For the owner to decide
README.md or NOTES.md allows for each of these, but they give exit code 0 and no warning.

**An LCF that's measured from the stern passes, if the barge pivots aft of its middle at every draft.**
README.md says to convert such a table. The example's is refused if it isn't converted, but only
because some of its rows pivot forward. Here the pivot is 1 m further aft, and the trim is 0.84 m:

    awk -F, -v OFS=, 'NR>1{$4=27-($4+1)}1' table.csv > t.csv
    sed 's/2.70/2.40/;s/2.74/2.44/;s/2.98/3.28/;s/2.94/3.24/' survey.csv > s.csv
    draft-survey vessel.csv t.csv s.csv

That gives 2,328.565 t, with an LCF of 26 m on a barge that's 54 m between its marks. Measured from the
middle, as `$4+1`, it's 2,032.925 t, so 296 t too much would be billed.

**A barge that sags or lists past its load draft is shown room.** README.md only warns of a deep end.
With `load_draft_m,3.2` and after readings of 3.05 at both ends and 3.23 at the middle, it's shown
14.290 t of room. With 3.3 all along the port side and 2.9 to starboard, it's shown 95.266 t.

**More slips that pass.** The true cargo is 2,024.797 t, except in the last row.

| Slip | Cargo (t) |
|-|-|
| The after ballast 1250 for 12.50 | 787.297 |
| The after stern readings 5.98 and 5.94 for 2.98 and 2.94, though the table ends at 3.5 m | 2,354.034 |
| 0 for both after bow readings, as when they couldn't be taken | 1,701.349 |
| The table's displacements and tonnes per cm in short tons | 2,227.053 |
| The table's displacements in cubic metres | 1,976.471 |
| The table with only its first and last rows | 2,048.643 |
| raked_vessel.csv with its end marks exchanged, as 2 and -4 for 4 and -2, so the lengths still agree (mtc_table.csv and the trimmed survey, truly 2,003.016 t) | 2,013.650 |
