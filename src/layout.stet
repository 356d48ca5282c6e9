// How figures are written.
must not panic

// Writes a number as it would be in a file, with no commas.
pub fn plain<D: Decimal>(number: D) -> Text { number.text().without_trailing_zeros() }
