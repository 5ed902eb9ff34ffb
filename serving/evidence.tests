// A real score must never be ruled out by the standing of a 0, however large the catalog is.
test "the standing of a 0 is noise, and never rises with the row" (row: u32, other: u32) {
  expect is_noise(standing(0, row)) and is_noise(standing(0, u32.max_value()))
  expect standing(0, max(row, other)) <= standing(0, min(row, other))
}
