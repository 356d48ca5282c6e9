# Notes

## Rules that must always hold
1. I'm never given a weight from outside the table, and no cargo figure if the load draft is outside
   it. The calculation stops, and tells me why.
2. I'm never given a weight from a faulty file. That's one with:
   - an input that's missing, repeated or unreadable, which is never guessed at;
   - a pair of readings, a tonnes per cm, an LCF or a density that's past its limit in README.md;
   - a column whose letters begin with "mtc", if the table lacks `mtc_tm_per_cm`;
   - a row that's lost between two stray quotes, whichever line breaks are between them.
3. If the files have no mistake, a survey whose mean drafts, trim-corrected weights and load draft, if
   there is one, are inside the table is never refused, even on its first or last row, unless its
   ballast and fuel outweigh the barge. Being overloaded is no reason to stop.
4. The corrections run in order: pair means, marks to perpendiculars, weighted mean, interpolation,
   the two for trim, density.
5. Every figure is shown, and I can redo each one by hand from the figures above it.
6. The first trim correction goes the right way: it adds weight when the pivot is toward the deeper end.
7. Ballast water and fuel are never billed as cargo, and the cargo never outweighs the barge.
8. A hull that isn't bent gets the same three corrected drafts wherever its marks are painted, apart
   from rounding.
9. The correction to the perpendiculars, the second trim correction and the room left are each worked
   out, and shown, only when their own inputs are given. Any can be used without the others.
10. A barge that floats level and unbent at exactly its load draft has no room left and isn't
    overloaded, whatever the water.
11. The load draft never changes the cargo figure. I'm warned about a visit exactly when one of its six
    readings, as written, is deeper than it, and the warning changes no figure and no exit code.

## Other rules that a user would notice
### Looking up the table
- Only the mean draft is looked up, as rounded and printed. A single reading may be outside the table.
- A draft that's exactly on a row is looked up between that row and the next shallower one, or between
  the first two rows. That goes for the load draft as for a mean draft.
- The first trim correction may carry the weight past the table if the second brings it back. The
  density correction isn't held to the table, since it changes the water and not how deep the hull sits.

### How a file may be written
- Files are UTF-8, with or without a byte-order mark, and needn't end with a line break.
- Columns and items may come in any order and any case. A row with nothing but spaces and commas
  is ignored, even above the header.
- No two columns may have the same name, even ones that the table ignores, unless the name is empty.
- Spaces and tabs around a cell's text are ignored. A space outside a cell's quotes is refused, and so
  is a no-break space beside a name or a number that's read.
- A number may be written as `12`, `12.`, `.5`, `+0.5` or `1.25e1`. Zeros at its end don't count as
  decimal places.

### Which fault is reported
- The first mistake in the files stops the run, ahead of any lookup. They're read in the order vessel,
  table, survey. Only LF counts in a line's number.
- The vessel file's four items for the perpendiculars are checked after its others: that all four are
  there, then the length, the marks from bow to stern, and last that the two lengths agree. That
  message has no line, since any of four rows could be the wrong one.
- A column that looks like MTC is reported once the header has no other mistake, and ahead of any row.
  The first is named, by its position.
- The first LCF that's over its limit is named, ahead of rows that are out of order. The message gives
  the limit rounded down to 6 places, which is the largest LCF that's accepted.
- A table's slopes are checked once it has no other mistake, which includes being too short for its
  MTC column. The first pair of rows at fault is named, by the line of the row whose tonnes per cm is
  out, or of the shallower one if both are.
- Port and starboard are compared once the survey file has no other mistake. The first pair at fault
  is named: before, then after, and within a visit bow, middle, stern.
- Of the reasons to stop the calculation, a visit that's outside the table is explained first, then
  ballast and fuel, and last the load draft. If both visits are at fault, it's the one before loading.
