// The helpers that both the scripts and the tests on a simulated disk use.

import grants
import pathindex/stored { StoredIndex }

// A script's `expect`.
pub fn check(is_right: Bool, what: Str) {
  if not is_right { panic("wrong answer: {what}") }
}

pub fn started(folder: Path = "store") -> StoredIndex<Text> {
  StoredIndex<Text>.start(grants.writable(folder))
}

// Returns what a call fails with, or none if it succeeds.
pub fn failure_of<E>(call: fn() fails E) -> E? {
  call() catch failure { return failure }
  none
}
