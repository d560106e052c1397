"""Sets up a program that imports the package, as a user's would. Scripts start in its top folder."""

import contextlib
import os
import pathlib
import shutil
import subprocess
import tempfile

PACKAGE = pathlib.Path.cwd()


def stet(*args):
    """Runs a command that has to succeed, and returns what it prints."""
    ran = subprocess.run(["stet", *args], stdout=subprocess.PIPE, text=True)
    assert ran.returncode == 0, f"stet {' '.join(args)} failed:\n{ran.stdout}"
    return ran.stdout


@contextlib.contextmanager
def empty_folder():
    """The `with` block runs in a new folder, which is then removed."""
    with tempfile.TemporaryDirectory() as folder:
        os.chdir(folder)
        try:
            yield
        finally:
            os.chdir(PACKAGE)


@contextlib.contextmanager
def importing_program(source, stores=()):
    """The `with` block runs in a project whose src/main.stet is `source`.

    The package is only granted the use of files if `stores` names some folders to keep indexes in.
    """
    with empty_folder():
        shutil.copy(PACKAGE / "package.stet", ".")
        stet("add", str(PACKAGE), "local/pathindex")
        if stores:
            with open("package.stet", "a") as grants:
                grants.write("  may use files\n\nlimits src/main.stet\n")
                grants.write(f"  may edit {', '.join(stores)}\n")
        os.mkdir("src")
        pathlib.Path("src/main.stet").write_text(source)
        yield
