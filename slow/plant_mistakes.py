#!/usr/bin/env python3
"""Plants each mistake of mistakes.txt in a copy of the project, and sees that its check fails.

Run it from the project's top. With a word, it plants only the mistakes whose heading has that word.
"""
import pathlib
import shutil
import subprocess
import sys
import tempfile


def read_mistakes():
    for block in pathlib.Path("slow/mistakes.txt").read_text().split("\n\n"):
        lines = [line for line in block.splitlines() if not line.startswith("#")]
        if lines:
            heading, right, wrong = lines
            yield heading, right[2:], wrong[2:]


def passes(command, folder):
    return subprocess.run(command, shell=True, cwd=folder, capture_output=True).returncode == 0


def command_for(check):
    if check.endswith(".tests"):
        return f"stet test site/src/{check}"
    if check.endswith(".py"):
        return f"stet build && SITE=site/tmp/site site/test/{check}"
    return f"stet prove {check.removeprefix('the proof of ')}"


def plant(folder, heading, right, wrong):
    """Returns what's amiss, or None if the mistake was caught."""
    name, check = heading.split(", caught by ")
    path = folder / "site" / name
    source = path.read_text()
    if source.count(right) != 1:
        return "the code has changed, so write this mistake afresh"
    if not passes(command_for(check), folder):
        return "its check fails without it"

    path.write_text(source.replace(right, wrong))
    try:
        if not passes("stet check", folder):
            return "it doesn't compile"
        return "it got past" if passes(command_for(check), folder) else None
    finally:
        path.write_text(source)


def main():
    mistakes = [it for it in read_mistakes() if all(word in it[0] for word in sys.argv[1:])]
    caught = 0
    with tempfile.TemporaryDirectory() as top:
        folder = pathlib.Path(top) / "project"

        # With saved/, a mistake that changes how old trips open wouldn't get as far as its check.
        shutil.copytree(".", folder, ignore=shutil.ignore_patterns(".git", "tmp", "saved"))
        for heading, right, wrong in mistakes:
            if fault := plant(folder, heading, right, wrong):
                print(f"{heading}: {fault}\n- {right}\n+ {wrong}\n", flush=True)
            else:
                caught += 1

    print(f"{caught} of {len(mistakes)} planted mistakes were caught.")
    sys.exit(caught != len(mistakes))


main()
