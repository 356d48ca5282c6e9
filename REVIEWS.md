# Reviews

## 2027-01-06, at 73982b6
Two bugs, both in reading the table. Each gives a wrong cargo with exit code 0, but needs an unusual
character in the file. None was found in the calculation.

### What was tried
- 6,000 random surveys, with and without perpendiculars, MTC and a load draft, and with many drafts
  exactly on a row. Every exit code, cargo and room matched a separate model in exact fractions.
- Load drafts on and just past the table's ends, the largest figures, and odd spellings of a number.
- Line endings, encodings, ditto and inch marks, a file given twice over, files in the wrong order,
  and each file cut off at every byte.
- Links, pipes, the report fed back in, a file name with a line break, and a full or closed output.
- A table of 1,000,001 rows, one of 300,000 columns, and a number of 20 MB. Each took under a second.

The inputs below are the files in example/, with the changes given. **The trimmed survey** is
survey.csv with its after readings changed to 2.10 and 2.14 at the bow, and 3.58 and 3.54 at the stern.

### Bug 1: a no-break space beside `mtc_tm_per_cm` drops the second trim correction
**Input.** A no-break space (U+00A0) before or after that name, as when a heading is pasted from a PDF
or a web page. On screen, the name looks right.

    sed 's/mtc_tm_per_cm/&\xc2\xa0/' mtc_table.csv > t.csv
    draft-survey raked_vessel.csv t.csv survey.csv

**Right answer.** Exit code 2 and no report. NOTES.md says that a no-break space beside a name is
refused, and it is beside each of the table's other four names.

**What it did.** Exit code 0, no warning, no second correction, and `Cargo loaded: 2,023.615 t`, where
the same table without the space gives 2,023.750 t. With the trimmed survey it's 1,989.203 t in place
of 2,003.016 t, which is 13.8 t short.

### Bug 2: two ditto marks still hide a row, if the line between them ends in a lone CR
**Input.** table.csv with a `remarks` column, a `"` as the remark on the 2.50 m and 3.00 m rows, and CR
in place of LF at the end of the 2.50 m row only. Such a mix of line endings is rare.

    sed -e '1s/$/,remarks/' -e '2,$s/$/,/' -e '6,7s/$/"/' table.csv | sed '6{N;s/\n/\r/}' > t.csv
    draft-survey vessel.csv t.csv survey.csv

**Right answer.** Exit code 2 and no report. NOTES.md refuses a quoted cell with both a comma and a line
break, so that a stray quote can't hide a row. The file is refused with LF there, and also with the CR
but no ditto marks.

**What it did.** Exit code 0 and no warning. It lost the 3.00 m row, interpolated from 2.5 to 3.5 m,
and printed `Cargo loaded: 2,028.823 t`. The true cargo is 2,024.797 t.

### For the owner to decide
These aren't counted as bugs, since README.md or NOTES.md allows for them, but each could hurt.

**A load draft outside the table holds back the cargo.** With `load_draft_m,3.500001`, there's exit
code 1 and no report, though the ticket accepts any value up to 1,000 m. NOTES.md has this question.

**A barge with one end deeper than its load draft is shown room.** With `load_draft_m,3.2`, the trimmed survey
has its stern at 3.56 m, and is shown 319.174 t of room.

**These slips all give exit code 0 and no warning.** Rows marked * use raked_vessel.csv and mtc_table.csv.

| Slip | Cargo (t) | True cargo (t) |
|-|-|-|
| The same slip on both sides: 1.86 and 1.90 for 2.86 and 2.90 | 1,336.200 | 2,024.797 |
| The density 1.14 for 1.014. Up to 2 is accepted, far above any sea water | 2,336.341 | 2,024.797 |
| The reading 2.68 for 2.86 | 1,962.082 | 2,024.797 |
| vessel.csv cut off in its last number, so that 1.025 is 1.0 | 2,074.221 | 2,024.797 |
| * The vessel file cut off after its fifth line, which loses the perpendiculars (trimmed survey) | 2,030.875 | 2,003.016 |
| * The MTC 570 for 57 | 2,043.800 | 2,023.750 |
| The displacement 2685.0 for 2658.0 | 2,044.562 | 2,024.797 |
| * Every LCF's sign reversed (trimmed survey) | 2,021.594 | 2,003.016 |
| * The MTC column named `mtc` (trimmed survey) | 1,989.203 | 2,003.016 |
| * `middle_marks_aft_m` reversed | 2,025.682 | 2,023.750 |
| The LCF `-0,36` for -0.36, in a row that lacks its cell for an ignored column | 2,025.905 | 2,024.797 |

A wrong load draft inside the table passes too: 3.4 for 3.2 shows 503.353 t of room, and not 312.820 t.
