#!/usr/bin/env python3
"""Runs the two examples in README.md, and checks that they print what it shows."""
import os
import pathlib
import re
import subprocess

library = pathlib.Path(__file__).resolve().parent.parent
blocks = re.findall(r"^```\w+\n(.*?)^```$", (library / "README.md").read_text(), re.M | re.S)
commands, timeline, program, printed = blocks


def run(*words, folder="."):
    return subprocess.run(words, cwd=folder, check=True, stdout=subprocess.PIPE, text=True).stdout


build, command = commands.splitlines()
built, *arguments = command.split()
assert (build, built) == ("stet build", "tmp/main")
assert run(os.environ["PROGRAM"], *arguments, folder=library).split("\n\n")[1] + "\n" == timeline

run("stet", "new", "caller", "tool", "empty")
run("stet", "add", library, "billing/access", folder="caller")
pathlib.Path("caller/src/main.stet").write_text(program)
assert run("stet", "run", folder="caller") == printed
