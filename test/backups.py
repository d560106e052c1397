#!/usr/bin/env python3
"""Backs up a running store and restores it, with the commands that README.md gives."""

import os
import re
import shutil
import subprocess
import time

from support.importing import importing_program, stet

# `count` and `compact` commit one number after another at both /a and /b, and print each once it's
# committed. `read` prints what's at those paths.
COUNTER = """
import grants
import local/pathindex/stored { StoredIndex }

fn main() {
  [command] = Env.args() else panic("give one of count, compact and read")
  var index = StoredIndex<Text>.start(grants.writable("./site-index")) catch :damaged(_) {
    return Console.print("damaged")
  }

  if command == "read" {
    return Console.print("{index.open("/a") else "none"} {index.open("/b") else "none"}")
  }

  // This makes a log take long enough to copy that many commits come meanwhile.
  index.put("/large", "x".repeat(10_000_000))
  start = Clock.monotonic()
  var number = 0
  while Clock.monotonic() - start < 120s {
    number += 1
    index.put("/a", "{number}")
    index.put("/b", "{number}")
    if command == "compact" and number % 100 == 0 { index.compact() } else { index.commit() }
    Console.print("{number}")
    _ = Stdout.flush()
  }
}
"""

with open("README.md") as readme:
    _, section = readme.read().split("### Backing up and restoring")
commands = re.findall(r"```sh\n(.*?)```", section, re.DOTALL)
assert len(commands) == 2, "README.md should show how to back up a store, and how to restore one"
back_up, restore = commands


def last_committed():
    """Waits for the first commit. The last line is left out, since it may be half written."""
    for _ in range(6000):
        with open("committed") as committed:
            lines = committed.read().split("\n")[:-1]
        if lines:
            return int(lines[-1])
        time.sleep(0.01)
    raise AssertionError("nothing was committed")


def make_backups(command):
    """Returns the folder of each backup, and the last number committed before it began."""
    backups = []
    with open("committed", "w") as committed:
        running = subprocess.Popen(["./counter", command], stdout=committed)
    try:
        for number in range(20):
            oldest_allowed = last_committed()
            subprocess.run(["sh", "-e", "-c", back_up], check=True)
            backups.append((shutil.move("backup", f"backup-{number}"), oldest_allowed))
            time.sleep(0.02)
        assert running.poll() is None, "it stopped before the backups were done"
    finally:
        running.kill()
        running.wait()
    return backups


def has_torn_head(folder):
    """Whether `cp` was paused between the head's two copies while commits went on, which is rare."""
    with open(f"{folder}/pathindex.head", "rb") as file:
        head = file.read()
    first_turn, second_turn = (int.from_bytes(head[at : at + 8], "little") for at in (0, 4096))
    return second_turn - first_turn > 1


def check_backups(command):
    refused = 0
    for folder, oldest_allowed in make_backups(command):
        os.rename(folder, "backup")
        subprocess.run(["sh", "-e", "-c", restore], check=True)
        found = subprocess.check_output(["./counter", "read"], text=True).split()
        if found == ["damaged"] and (command == "compact" or has_torn_head("backup")):
            refused += 1
        else:
            assert found == [found[0]] * 2, f"a backup has {found}"
            assert int(found[0]) >= oldest_allowed, f"a backup has {found}, after {oldest_allowed}"
        shutil.rmtree("backup")
        shutil.rmtree("site-index.old")
    shutil.rmtree("site-index")
    print(f"{command}: {refused} of 20 backups were refused")


with importing_program(COUNTER, stores=["./site-index"]):
    stet("build", "src/main.stet", "-o", "counter")
    check_backups("count")
    check_backups("compact")
