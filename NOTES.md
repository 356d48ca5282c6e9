# Notes

## Open questions about the spec
None.

## Rules that must always hold
1. I'm never given a weight from outside the table. The calculation stops, and tells me why. A load
   draft that's outside the table stops it too, so there's no cargo figure either.
2. If the files have no mistake, a survey whose mean drafts, trim-corrected weights and load draft, if
   there is one, are inside the table is never refused, even on its first or last row, unless its
   ballast and fuel outweigh the barge. Being overloaded is no reason to stop.
3. The corrections run in order: pair means, marks to perpendiculars, weighted mean, interpolation,
   the two for trim, density.
4. Every figure is shown, and I can redo each one by hand from the figures above it.
5. The first trim correction goes the right way: it adds weight when the pivot is toward the deeper end.
6. Ballast water and fuel are never billed as cargo, and the cargo never outweighs the barge.
7. A missing, repeated or unreadable input is never guessed at.
8. I'm never given a weight when a pair of readings is further apart than the limit, or when the
   table's tonnes per cm and its slope disagree by more than is allowed.
9. Those two limits only refuse. Files within both get the answer that they would with no limits.
10. A hull that isn't bent gets the same three corrected drafts wherever its marks are painted, apart
    from rounding.
11. The correction to the perpendiculars and the second trim correction are each made, and shown, only
    when their own inputs are given. Either can be used without the other.
12. A barge that floats level and unbent at exactly its load draft has no room left and isn't
    overloaded, whatever the water.
13. The load draft never changes the cargo figure, and the room left is shown only when it's given.
14. I'm never given a weight from a table with an LCF that's more than a quarter of the length, either
    way. That's the length between perpendiculars if it's given, or else between the marks.
15. I'm never given a weight from a density that's below 0.95 or above 1.05, measured or the table's.
16. I'm warned about a visit exactly when one of its six readings, as written, is deeper than the load
    draft. The warning changes no figure and no exit code.
17. I'm never given a weight from a table that lacks `mtc_tm_per_cm` but has a column whose letters
    begin with "mtc".
18. I'm never given a weight from a table that lost a row between two stray quotes, whichever line
    breaks are between them.

## Other rules that a user would notice
- Ballast and fuel that outweigh the barge are refused, and not reported with a warning.
- Trim corrections that together carry the weight past either end of the table are refused, since
  that's an extrapolated weight too. The first may go past if the second brings it back. The density
  correction isn't held to the table, since it changes the water and not how deep the hull sits.
- Both trim corrections use the length between perpendiculars if the vessel file has it. Otherwise they
  use the one between the bow and stern marks, with the middle marks halfway.
- The bow and stern share one weight, so the mean is the draft at midships, or at the middle marks if
  the vessel file has no perpendiculars.
- A corrected draft below zero is shown and used, but a reading below zero is still a mistake. A mean
  draft below zero is outside the table.
- Only the mean draft is looked up, as rounded and printed. A single reading may be outside the table.
- If both visits are outside the table, the explanation is about the one before loading. The same
  goes for ballast and fuel, which are only checked once both visits are inside the table.
- The load draft is looked up last, so any other reason to stop is the one that's explained.
- The room left takes the barge to be level at its load draft, with its ballast and fuel as they are.
- A draft that's exactly on a row is looked up between that row and the next shallower one, or between
  the first two rows. That goes for the load draft as for a mean draft.
- The first mistake in the files stops the run. They're read in the order vessel, table, survey.
- Port and starboard are compared once the survey file has no other mistake, and ahead of any lookup.
  The first pair at fault is named: before, then after, and within a visit bow, middle, stern.
- The vessel file's four items for the perpendiculars are checked after its others: that all four are
  there, then the length, the marks from bow to stern, and last that the two lengths agree. That
  message has no line, since any of four rows could be the wrong one.
- A table's slopes are checked once it has no other mistake, which includes being too short for its
  MTC column. The first pair of rows at fault is named, by the line of the row whose tonnes per cm is
  out, or of the shallower one if both are.
- A column that looks like MTC is reported once the header has no other mistake, and ahead of any row.
  The first is named, by its position. Beside a column that's named `mtc_tm_per_cm`, it's ignored.
- MTC isn't interpolated, and needn't rise from row to row.
- A number with more places than are kept is refused and not rounded. Densities and weighting
  factors may have 6, and zeros at the end don't count. Numbers have no commas or units. They may be
  written as `12`, `12.`, `.5`, `+0.5` or `1.25e1`.
- The first LCF that's over its limit is named, ahead of rows that are out of order. The message gives
  the limit rounded down to 6 places, which is the largest LCF that's accepted.
- The other ranges only keep the arithmetic from overflowing: readings and the table's drafts 0 to
  1,000 m, the length between marks 1 to 1,000 m even with perpendiculars, weights 0 to 10,000,000 t,
  tonnes per cm above 0 and up to 10,000, and factors 0 to 1,000.
- The vessel and survey files refuse an unknown item or column, and an empty cell.
- Columns and items may come in any order and any case. A row with nothing but spaces and commas
  is ignored, even above the header.
- Spaces and tabs around a cell's text are ignored. A space outside a cell's quotes is refused, and so
  is a no-break space beside a name or a number that's read.
- A quoted cell may have commas or line breaks, but not both, even in a column that's ignored. That's
  how rows look when they're caught between two stray quotes, such as ditto marks. A line break is
  LF, CR, a vertical tab, a form feed, U+0085, U+2028 or U+2029, but only LF counts in a line's number.
- No two columns may have the same name, even ones that the table ignores, unless the name is empty.
- A file needn't end with a line break. So one that's cut off inside its last number is read: 2.70
  becomes 2.
- Files are UTF-8, with or without a byte-order mark.
