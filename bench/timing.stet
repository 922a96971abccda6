// What the benchmarks share.

pub data WrongAnswer { what: Text }

pub fn verify(holds: Bool, what: Str) {
  if not holds { fail WrongAnswer { what } }
}

pub fn time<E>(title: Str, calls: Int, work: fn() fails E) fails E {
  start = Clock.monotonic()
  work()
  elapsed = Clock.monotonic() - start
  Console.print(
    "{title.pad_end(42)} {(elapsed.micros() * 1000 / calls).with_commas().pad_start(12)} ns"
  )
}
