#!/bin/sh
# Runs README.md's commands with the built program, $PROGRAM. A report has to contain the lines that
# README.md shows next.
set -eu

project="$(dirname "$0")/.."
mkdir tmp examples
cp "$project"/examples/*.csv examples
python3 - "$project/README.md" <<'END'
import os, re, subprocess, sys, textwrap

readme = open(sys.argv[1], encoding="utf-8").read()
blocks = re.findall(r"(?<=\n\n)    .*\n(?:\n?    .*\n)*", readme)
reports = 0
for at, block in enumerate(blocks):
    for arguments in re.findall(r"^    tmp/sizegroups (.*)", block, re.M):
        command = [os.environ["PROGRAM"], *arguments.split()]
        output = subprocess.check_output(command, encoding="utf-8")
        if "--text" in command:
            assert textwrap.indent(output, "    ").count(blocks[at + 1]) == 1, arguments
            reports += 1
assert reports == 3, reports
END
test -s tmp/pond.svg
