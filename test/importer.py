#!/usr/bin/env python3
"""A program that uses the package has nothing of the package's to prove, even with records that
the claims can't compare, such as floats. With its index in memory, it needs no grant either.
"""

from support.importing import importing_program, stet

PROGRAM = """
import local/pathindex { PathIndex }

fn main() {
  var index = PathIndex<F64>.new()
  index.make_folders("/a/b")
  index.put("/a/b/c", 0.5)
  index.put("/d", 1.5)
  index.rename("/a/b", "/b")
  index.exchange("/a", "/b")
  index.remove_tree("/b")
  index.walk("/", (path, _) => Console.print(path))
  Console.print("{index.remove_file("/d")} {index.open("/a/c") else 0.0}")
  Console.print("{index.list("/").size} {index.children("/").size}")
}
"""

with importing_program(PROGRAM):
    stet("prove", "--time-limit", "120")
    printed = stet("run", "src/main.stet")
    assert printed == "/a\n/a/c\n/d\n1.5 0.5\n2 1\n", printed
