// Times one call, and checks its answer.

data Wrong { what: Text }

// A slow call is tried again, since the machine may only have been busy.
pub fn time<E>(name: Str, limit: Duration, is_right: fn() -> Bool fails E) {
  for _ in 0..3 {
    start = Clock.monotonic()
    if not is_right() { fail Wrong { what: "{name} gave the wrong answer" } }
    taken = Clock.monotonic() - start
    Console.print("  {name}: {taken.ms()} ms")
    if taken < limit { return }
  }

  fail Wrong { what: "{name} took over {limit}" }
}
