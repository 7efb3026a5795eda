#!/usr/bin/env python3
"""Plants each mistake in slow/mistakes.txt in a copy of the project, and sees that it's caught.

    python3 slow/planted.py [WORD]    # With a word, only the mistakes whose titles have it.

It exits with 1 if a mistake gets past both the proofs and the tests, or can't be planted.
"""
import shutil
import subprocess
import sys
import tempfile
from pathlib import Path

PROJECT = Path(__file__).resolve().parent.parent


def read_mistakes():
    for block in (PROJECT / "slow/mistakes.txt").read_text().split("\n\n"):
        lines = [line for line in block.splitlines() if not line.startswith("#")]
        if lines:
            title, file, right, wrong = lines
            yield title, file, right[2:], wrong[2:]


def passes(copy, *command):
    return subprocess.run(["stet", *command], cwd=copy, capture_output=True).returncode == 0


def verdict(copy, file):
    if not passes(copy, "check"):
        return "DOESN'T COMPILE"
    if file.endswith(".stet") and not passes(copy, "prove"):
        return "a proof"
    return "SURVIVED" if passes(copy, "test", "--scripts") else "a test"


def plant(copy, file, right, wrong):
    path = copy / "site/src" / file
    source = path.read_text()
    if source.count(right) != 1:
        return "CAN'T BE PLANTED"
    path.write_text(source.replace(right, wrong))
    found = verdict(copy, file)
    path.write_text(source)
    return found


def main():
    word = sys.argv[1] if len(sys.argv) > 1 else ""
    with tempfile.TemporaryDirectory() as folder:
        copy = Path(folder) / "project"
        shutil.copytree(PROJECT, copy, ignore=shutil.ignore_patterns(".git", "tmp", "out"))
        if verdict(copy, "app.stet") != "SURVIVED":
            sys.exit("The project has to pass before mistakes are planted in it.")
        uncaught = 0
        for title, file, right, wrong in read_mistakes():
            if word in title:
                found = plant(copy, file, right, wrong)
                uncaught += found.isupper()
                print(f"{found:17} {title}", flush=True)
    sys.exit(1 if uncaught else 0)


main()
