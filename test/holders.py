#!/usr/bin/env python3
"""Runs real programs on one store, and kills them as they swap a site, commit, compact and discard.

The program imports the package as a server would: with a grant, and with the index in a shared type.
Its records hold floats, and it has nothing of the package's to prove.
"""

import random
import subprocess
import time

from support.importing import importing_program, stet

PROGRAM = """
import bytes { Bytes }
import grants
import local/pathindex { Refusal }
import local/pathindex/stored { StoreError, StoredIndex }

data Page is Bytes { release: Int, weight: F64 = 0.5 }
shared type Site { index: StoredIndex<Page> }

fn Site.deploy(edit self, release: Int) fails Refusal | StoreError {
  @index.make_folders("/live")
  @index.make_folders("/next")
  for page in 0..200 { @index.put("/next/{page}", Page { release }) }
  @index.exchange("/live", "/next")
  @index.remove_tree("/next")
  if release % 3 == 0 { @index.compact() } else { @index.commit() }
}

fn Site.abandon_deploy(edit self) fails Refusal | StoreError {
  @index.make_folders("/next")
  @index.put("/next/0", Page { release: -1 })
  @index.exchange("/live", "/next")
  @index.discard()
}

fn Site.release(self) -> Int {
  release = @index.open("/live/0")?.release else return 0
  for page in 0..200 {
    if @index.open("/live/{page}")?.release != release { panic("the site is a mixture") }
  }

  if @index.size != 201 { panic("the site has leftovers") }
  release
}

fn say(line: Str) {
  Console.print(line)
  _ = Stdout.flush()
}

fn main() {
  if Env.args() is [command] and command == "hold" {
    var index = StoredIndex<Text>.start(grants.writable("./texts")) catch :in_use {
      return say("in use")
    }

    say(index.open("/f") else "nothing")
    index.put("/f", "x")
    index.commit()
    _ = StoredIndex<Text>.start(grants.writable("./texts")) catch :in_use { say("held") }

    // It spends nearly all its time in a discard, while others try to start.
    start = Clock.monotonic()
    while Clock.monotonic() - start < 60s {
      index.put("/f", "y")
      index.discard()
    }

    return
  }

  var site = Site { index: StoredIndex<Page>.start(grants.writable("./site")) }
  for _ in 0..100_000 {
    say("{site.release()}")
    site.deploy(site.release() + 1)
    site.abandon_deploy()
  }
}
"""


class Program:
    """It's killed at the end of its `with` block, and `unread` then has the rest of its lines."""

    def __init__(self, *args):
        self.process = subprocess.Popen(["./program", *args], stdout=subprocess.PIPE, text=True)

    def __enter__(self):
        return self

    def __exit__(self, *_):
        self.process.kill()
        self.unread = self.process.stdout.read().split()
        self.process.wait()

    def line(self):
        return self.process.stdout.readline().strip()


def check_one_holder():
    with Program("hold") as first:
        assert (first.line(), first.line()) == ("nothing", "held")
        for _ in range(50):
            with Program("hold") as second:
                assert second.line() == "in use"
    with Program("hold") as second:
        assert second.line() == "x"


def check_kills():
    committed = 0
    for _ in range(100):
        with Program() as program:
            found = int(program.line())
            assert found in (committed, committed + 1), f"found {found} after {committed}"
            time.sleep(random.uniform(0, 0.02))
        assert program.process.returncode == -9, "it stopped before it was killed"
        committed = int(program.unread[-1]) if program.unread else found
    print(f"{committed} releases went live through 100 kills")


with importing_program(PROGRAM, stores=["./site", "./texts"]):
    stet("prove", "--time-limit", "120")
    stet("build", "src/main.stet", "-o", "program")
    check_one_holder()
    check_kills()
