#!/usr/bin/env python3
"""Follows README.md from an empty folder, as a new user would.

Each `sh` block is run, each `stet` block replaces src/main.stet, and each `text` block has to be
what the commands before it printed.
"""

import os
import pathlib
import re
import shlex
import subprocess

from support.importing import PACKAGE, empty_folder, stet


def run(commands):
    """Returns what they print, and moves to the folder that they end in."""
    script = commands.replace("/path/to/pathindex", shlex.quote(str(PACKAGE))) + "pwd"
    *printed, folder = subprocess.check_output(["sh", "-e", "-c", script], text=True).splitlines()
    os.chdir(folder)
    return printed


def follow(readme):
    blocks = re.findall(r"```(\w+)\n(.*?)```", readme, re.DOTALL)
    assert [kind for kind, _ in blocks].count("text") == 2, "both examples should show their output"
    with empty_folder():
        for kind, block in blocks:
            if kind == "sh":
                printed = run(block)
            elif kind == "stet":
                pathlib.Path("src/main.stet").write_text(block)
            else:
                assert printed == block.splitlines(), printed

        # The last blocks backed the store up, and restored it.
        assert os.path.isdir("site-index.old") and stet("run") == "the home page\n"


readme = (PACKAGE / "README.md").read_text()
follow(readme)

# The steps also work in the starter that has a sample in it.
assert " tool empty\n" in readme
follow(readme.replace(" tool empty\n", " tool\n"))
