// Writes figures with all of their digits, and lines them up in columns.
must not panic

// Writes a number as it would be in a file, with no commas.
pub fn plain<D: Decimal>(number: D) -> Text { number.text().without_trailing_zeros() }

// Says that `text` is exactly `units` / `scale`, with commas, and with three to six places.
spec fn is_figure(text: [u8], units: Int, scale: Int) -> Bool {
  require scale >= 1

  size = max(units, -units)
  sign = if units < 0 { "-" } else { "" }
  any places in 3..=6 {
    shifted = size % scale * pow10(places)
    shifted % scale == 0
      and text
        == sign + decimal_with_commas(size / scale) + "." + zero_padded(shifted / scale, places)
  }
}

// Drops trailing zeros, down to three decimal places.
pub fn figure<D: Decimal>(number: D) -> Text {
  claim is_figure(result, number.units, pow10(D.places))

  scale = 10.pow(D.places)
  whole = (number.units / scale).abs()
  var fraction = (number.units % scale).abs(), places = D.places
  while places > 3 and fraction % 10 == 0 {
    invariant 3 <= places <= D.places and fraction >= 0
    invariant fraction * scale == (number.units % scale).abs() * pow10(places)

    fraction /= 10
    places -= 1
  }

  sign = if number.units < 0 { "-" } else { "" }
  "{sign}{whole.with_commas()}.{fraction.zero_pad(places)}"
}

const label_width = 30
const whole_width = 11
const fraction_width = 6

pub fn heading(title: Str, columns: [Str] = ["Before", "After"]) -> Text {
  // Each name ends above the third decimal place.
  cells =
    columns.map(name => name.pad_start(whole_width + 4).pad_end(whole_width + 1 + fraction_width))
  columns_line(title, cells)
}

// The numbers line up on their decimal points.
pub fn line<D: Decimal>(label: Str, numbers: [D]) -> Text {
  cells = numbers.map(number => {
    text = figure(number)
    (whole, some(fraction)) = text.cut('.') else panic("a figure has a decimal point")
    "{whole.pad_start(whole_width)}.{fraction.pad_end(fraction_width)}"
  })

  columns_line("  {label}", cells)
}

fn columns_line(label: Str, cells: [Text]) -> Text {
  "{label.pad_end(label_width)} {cells.join(" ").trim_end()}\n"
}

pub fn note(text: Str) -> Text { "    {text}\n" }
