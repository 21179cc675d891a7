// What the scripts that time large inputs have in common.
import multimap { SetMultimap, transitive_closure }

// Runs the job, prints how long it took, and returns what it made.
pub fn time<R, E>(name: Str, job: fn() -> R fails E) -> R {
  start = Clock.monotonic()
  made = job()
  Console.print("{name.pad_end(44)}{(Clock.monotonic() - start).ms()} ms")
  made
}

pub fn check_size(name: Str, size: Int, expected_size: Int) {
  if size != expected_size { panic("{name} gave {size}, and not {expected_size}") }
}

pub fn time_closure<T: Key + Copy + Owned>(
  name: Str,
  relation: SetMultimap<T, T>,
  expected_size: Int,
) -> ignorable SetMultimap<T, T> {
  closure = time("close {name}", () => transitive_closure(relation))
  check_size("closing {name}", closure.size, expected_size)
  closure
}
