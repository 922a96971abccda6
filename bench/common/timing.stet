// Times some calls, and prints how long each took.

import runtime
import ./answers { verify }

pub fn time<E>(title: Str, calls: Int, work: fn() fails E) fails E {
  start = Clock.monotonic()
  work()
  elapsed = Clock.monotonic() - start
  Console.print(
    "{title.pad_end(42)} {(elapsed.micros() * 1000 / calls).with_commas().pad_start(12)} ns"
  )
}

// Like `time`, but it fails if all of the calls together take longer than a limit.
pub fn time_within<E>(limit: Duration, title: Str, calls: Int, work: fn() fails E) {
  start = cpu_micros()
  time(title, calls, work)
  verify(cpu_micros() - start < limit.micros(), "the time to {title}")
}

// This leaves out the time that other programs take, so a busy machine doesn't fail a limit.
fn cpu_micros() -> Int {
  runtime.read(:cpu_micros) else panic("a native program knows its CPU time")
}
