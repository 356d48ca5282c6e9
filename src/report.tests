test "the conclusion says which way the cargo went" {
  expect conclusion(2365.5) == "Cargo loaded: 2,365.500 t"
  expect conclusion(0) == "Cargo loaded: 0.000 t"
  expect conclusion(-0.001) == "Cargo discharged: 0.001 t"
}
