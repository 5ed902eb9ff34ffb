test "rounding keeps a 32-bit profile, apart from its negligible numbers" {
  numbers = [F32(0.3), -1e-17, 1e-19, -1e-30]
  rounded = WideProfiles.of(Profiles.filled_by(2, 4, (_, p) => numbers[p])).rounded()
  expect rounded.numbers(1) == [0.3, -1e-17, 0, 0]
}
