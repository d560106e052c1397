#!/usr/bin/env python3
"""README.md's example of a stored index runs as it's written, and finds its site the second time."""

import re

from support.importing import importing_program, stet

with open("README.md") as readme:
    example = re.search(r"```stet\n(import grants\n.*?)```", readme.read(), re.DOTALL)[1]

with importing_program(example, stores=["./site-index"]):
    assert stet("run", "src/main.stet") == "nothing is live yet\n"
    assert stet("run", "src/main.stet") == "the home page\n"
