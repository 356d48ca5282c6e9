// Reads a cell as one of the barge's quantities, or says what it has to be.
must not panic

import ./sheet { Cell, Mistake }
import ./units {
  Density, Draft, Factor, Immersion, Length, Load, Metres, Mtc, Position, TonneMetresPerCm, Tonnes,
  TonnesPerCm, TonnesPerCubicMetre, Unitless,
}

pub fn draft(cell: Cell) -> Draft { read<Metres, Draft>(cell, Draft.of, "metres from 0 to 1000") }

pub fn length(cell: Cell) -> Length {
  read<Metres, Length>(cell, Length.of, "metres from 1 to 1000")
}

const wanted_position = "metres from -1000 to 1000"

pub fn position(cell: Cell) -> Position {
  read<Metres, Position>(cell, Position.of, wanted_position)
}

// For a caller that holds the position to a narrower range, with a message of its own.
pub fn unchecked_position(cell: Cell) -> Metres {
  read<Metres, Metres>(cell, number => number, wanted_position)
}

pub fn load(cell: Cell) -> Load {
  read<Tonnes, Load>(cell, Load.of, "tonnes from 0 to 10000000")
}

pub fn immersion(cell: Cell) -> Immersion {
  read<TonnesPerCm, Immersion>(cell, Immersion.of, "tonnes per centimetre, above 0 and up to 10000")
}

pub fn mtc(cell: Cell) -> Mtc {
  wanted = "tonne-metres per centimetre, above 0 and up to 1000000"
  read<TonneMetresPerCm, Mtc>(cell, Mtc.of, wanted)
}

pub fn density(cell: Cell) -> Density {
  read<TonnesPerCubicMetre, Density>(cell, Density.of, "tonnes per cubic metre from 0.95 to 1.05")
}

pub fn factor(cell: Cell) -> Factor {
  read<Unitless, Factor>(cell, Factor.of, "a factor from 0 to 1000")
}

// `wanted` gives the unit and the range in words.
fn read<Unit: Decimal, Quantity: Plain>(
  cell: Cell,
  in_range: fn(Unit) -> Quantity?,
  wanted: Str,
) -> Quantity {
  if Unit.read(cell.text) is some(number) and in_range(number) is some(quantity) { return quantity }
  fail unexpected(cell, wanted, Unit.places)
}

fn unexpected(cell: Cell, wanted: Str, places: Int) -> Mistake {
  found = if cell.text.is_empty() { "empty" } else { "\"{cell.text}\"" }
  Mistake {
    line: cell.line,
    message: "{cell.name} is {found}, but has to be {wanted}, with at most {places} decimal places",
  }
}
