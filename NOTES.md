# Notes

## Open questions about the spec
- **May ballast and fuel weigh more than the whole barge?** The spec only says to subtract them. But
  no true survey has such figures, and they can bill more cargo than the barge weighs, so they're
  refused. The alternative is a report with a warning.
- **May the trim correction carry a weight past the end of the table?** The spec stops any *lookup*
  outside the table. But a mean draft just inside it, with some trim, can give a corrected
  displacement beyond the first or last row. That is the table's slope carried past its end, which
  is an extrapolated weight, so it's refused too. The density correction isn't held to the table,
  since it changes the water and not how deep the hull sits.
- **Which length goes into the trim correction?** The spec has no correction from the draft marks to
  the perpendiculars. So it's the distance between the bow and stern marks, over which the trim was
  measured, and the middle marks are taken to be halfway between them.
- **May the bow and stern have different weights in the mean?** They share one. Otherwise the mean
  wouldn't be the draft at the middle marks, which is where the trim correction starts from.
- **Should a file have to end with a line break?** It needn't, since many editors and spreadsheets
  leave it off. So a file that's cut off inside its last number is read: 2.70 becomes 2.
- **Should unlikely figures be refused, and past what limit?** The spec gives none, so these are
  accepted: port and starboard readings that are metres apart, and a `tonnes_per_cm` that's far from
  the table's own slope, as when it's per metre or a decimal comma has shifted its row.
- **Should a space outside a cell's quotes be accepted, as in `1, "a, b"`?** It isn't valid CSV, so
  it's refused. Stet's CSV library can drop such spaces first, but that step isn't proved to leave
  the numbers alone.

## Rules that must always hold
1. I'm never given a weight from outside the table. The calculation stops, and tells me why.
2. A survey whose mean drafts and trim-corrected weights are inside the table is never refused, even
   on its first or last row, unless its ballast and fuel outweigh the barge.
3. The corrections run in order: pair means, weighted mean, interpolation, trim, density.
4. Every figure is shown, and I can redo each one by hand from the figures above it.
5. The trim correction goes the right way: it adds weight when the pivot is toward the deeper end.
6. Ballast water and fuel are never billed as cargo, and the cargo never outweighs the barge.
7. A missing, repeated or unreadable input is never guessed at.

## Other rules that a user would notice
- Only the mean draft is looked up, as rounded and printed. A single reading may be outside the table.
- If both visits are outside the table, the explanation is about the one before loading. The same
  goes for ballast and fuel, which are only checked once both visits are inside the table.
- The first mistake in the files stops the run. They're read in the order vessel, table, survey.
- A number with more places than are kept is refused and not rounded. Densities and weighting
  factors may have 6, and zeros at the end don't count. Numbers have no commas or units. They may be
  written as `12`, `12.`, `.5`, `+0.5` or `1.25e1`.
- A density has to be from 0.5 to 2, which catches one that's in kg/m3.
- Each row's LCF has to be between the bow and stern marks.
- The other ranges only keep the arithmetic from overflowing: drafts 0 to 1,000 m, the length 1 to
  1,000 m, weights 0 to 10,000,000 t, tonnes per cm above 0 and up to 10,000, and factors 0 to 1,000.
- The vessel and survey files refuse an unknown item or column, and an empty cell.
- Columns and items may come in any order and any case. A row with nothing but spaces and commas
  is ignored, even above the header.
- Spaces and tabs around a cell's text are ignored. A space outside a cell's quotes is refused, and so
  is a no-break space beside a name or a number.
- A quoted cell may have commas or line breaks, but not both, even in a column that's ignored. That's
  how rows look when they're caught between two stray quotes, such as ditto marks.
- No two columns may have the same name, even ones that the table ignores, unless the name is empty.
- Files are UTF-8, with or without a byte-order mark.
