# Notes

## Open questions about the spec
- **May the trim correction carry a weight past the end of the table?** The spec stops any *lookup*
  outside the table. But a mean draft just inside it, with some trim, can give a corrected
  displacement beyond the first or last row. That is the table's slope carried past its end, which
  is an extrapolated weight, so it's refused too. The density correction isn't held to the table,
  since it changes the water and not how deep the hull sits.
- **Which length goes into the trim correction?** The spec has no correction from the draft marks to
  the perpendiculars. So it's the distance between the bow and stern marks, over which the trim was
  measured, and the middle marks are taken to be halfway between them.
- **May the bow and stern have different weights in the mean?** They share one. Otherwise the mean
  wouldn't be the draft at the middle marks, which is where the trim correction starts from.

## Rules that must always hold
1. I'm never given a weight from outside the table. The calculation stops, and tells me why.
2. A survey that stays inside the table is never refused, even on its first or last row.
3. The corrections run in order: pair means, weighted mean, interpolation, trim, density.
4. Every figure is shown, and I can redo each one by hand from the figures above it.
5. The trim correction goes the right way: it adds weight when the pivot is toward the deeper end.
6. Ballast water and fuel are never billed as cargo.
7. A missing, repeated or unreadable input is never guessed at.
