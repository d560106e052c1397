#!/usr/bin/env python3
"""Backs up a running store and restores it, with the commands that README.md gives."""

import os
import re
import shutil
import subprocess
import tempfile
import time

with open("README.md") as readme:
    commands = re.findall(r"```sh\n(.*?)```", readme.read(), re.DOTALL)
assert len(commands) == 2, "README.md should show how to back up a store, and how to restore one"
back_up, restore = commands


def last_committed():
    """Waits for the first commit. The last line is left out, since it may be half written."""
    for _ in range(6000):
        with open("committed") as committed:
            lines = committed.read().split("\n")[:-1]
        if lines:
            return int(lines[-1])
        time.sleep(0.01)
    raise AssertionError("nothing was committed")


def make_backups(counter, command):
    """Returns the folder of each backup, and the last number committed before it began."""
    backups = []
    with open("committed", "w") as committed:
        running = subprocess.Popen([counter, command], stdout=committed)
    try:
        for number in range(20):
            oldest_allowed = last_committed()
            subprocess.run(["sh", "-e", "-c", back_up], check=True)
            backups.append((shutil.move("backup", f"backup-{number}"), oldest_allowed))
            time.sleep(0.02)
        assert running.poll() is None, "it stopped before the backups were done"
    finally:
        running.kill()
        running.wait()
    return backups


def has_torn_head(folder):
    """Whether `cp` was paused between the head's two copies while commits went on, which is rare."""
    with open(f"{folder}/pathindex.head", "rb") as file:
        head = file.read()
    first_turn, second_turn = (int.from_bytes(head[at : at + 8], "little") for at in (0, 4096))
    return second_turn - first_turn > 1


def check_backups(counter, command):
    refused = 0
    for folder, oldest_allowed in make_backups(counter, command):
        os.rename(folder, "backup")
        subprocess.run(["sh", "-e", "-c", restore], check=True)
        found = subprocess.check_output([counter, "read"], text=True).split()
        if found == ["damaged"] and (command == "compact" or has_torn_head("backup")):
            refused += 1
        else:
            assert found == [found[0]] * 2, f"a backup has {found}"
            assert int(found[0]) >= oldest_allowed, f"a backup has {found}, after {oldest_allowed}"
        shutil.rmtree("backup")
        shutil.rmtree("store.old")
    shutil.rmtree("store")
    print(f"{command}: {refused} of 20 backups were refused")


with tempfile.TemporaryDirectory() as app:
    subprocess.run(["stet", "build", "tests/counter.stet", "-o", f"{app}/counter"], check=True)
    os.chdir(app)
    check_backups(f"{app}/counter", "count")
    check_backups(f"{app}/counter", "compact")
