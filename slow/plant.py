#!/usr/bin/env python3
"""Plants each mistake in mistakes.txt in a copy of the project, and fails if one goes unnoticed.

Give it words to plant only the mistakes whose names have one of them.
"""
import shutil
import subprocess
import sys
import tempfile
from pathlib import Path

HERE = Path(__file__).resolve().parent


def mistakes():
    for entry in (HERE / "mistakes.txt").read_text().strip().split("\n\n"):
        if not entry.startswith("#"):
            heading, right, wrong = entry.split("\n")
            file, name = heading.split(": ", 1)
            yield name, file, right[2:], wrong[2:]


def first_to_fail(project):
    for command in ["check", "prove", "test"]:
        if subprocess.run(["stet", command], cwd=project, capture_output=True).returncode != 0:
            return command


def plant(project, file, right, wrong):
    path = project / "site/src" / file
    source = path.read_text()
    if source.count(right) != 1:
        return "OUT OF DATE"

    path.write_text(source.replace(right, wrong))
    failed = first_to_fail(project)
    path.write_text(source)
    return {None: "UNNOTICED", "check": "DOESN'T COMPILE"}.get(failed, f"caught by {failed}")


def main(words):
    with tempfile.TemporaryDirectory() as folder:
        project = Path(folder) / "project"
        shutil.copytree(HERE.parent, project, ignore=shutil.ignore_patterns(".git", "tmp", "dist"))
        if failed := first_to_fail(project):
            return f"stet {failed} fails with nothing planted."

        missed = 0
        for name, *change in mistakes():
            if not words or any(word in name for word in words):
                outcome = plant(project, *change)
                missed += not outcome.startswith("caught")
                print(f"{outcome:16} {name}", flush=True)

        return f"{missed} weren't caught." if missed else 0


sys.exit(main(sys.argv[1:]))
