// The program that test/backups.py backs up. `count` and `compact` commit one number after another
// at both /a and /b, and print each once it's committed. `read` prints what's at those paths.

import grants
import pathindex/stored { StoredIndex }

fn main() {
  [command] = Env.args() else panic("give one of count, compact and read")
  var index = StoredIndex<Text>.start(grants.writable("./store")) catch :damaged(_) {
    return Console.print("damaged")
  }

  if command == "read" {
    return Console.print("{index.open("/a") else "none"} {index.open("/b") else "none"}")
  }

  // This makes a log take long enough to copy that many commits come meanwhile.
  index.put("/large", "x".repeat(10_000_000))
  start = Clock.monotonic()
  var number = 0
  while Clock.monotonic() - start < 120s {
    number += 1
    index.put("/a", "{number}")
    index.put("/b", "{number}")
    if command == "compact" and number % 100 == 0 { index.compact() } else { index.commit() }
    Console.print("{number}")
    _ = Stdout.flush()
  }
}
