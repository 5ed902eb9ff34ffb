// Prints how long some work takes. The scripts know such a line by its " ms".
pub fn timed<T: Owned, E>(what: Str, work: fn() -> T fails E) -> T fails E {
  start = Clock.monotonic()
  result = work()
  Console.print("{what}: {(Clock.monotonic() - start).ms()} ms")
  result
}
