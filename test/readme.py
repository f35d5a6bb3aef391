#!/usr/bin/env python3
# Runs README.md's examples of the sample photo, and expects the first to print what the page says.
import os
import pathlib
import re
import shutil
import subprocess
import textwrap

project = pathlib.Path(__file__).resolve().parent.parent
shutil.copytree(project / "sample", "sample")
os.mkdir("out")
os.symlink(os.environ["PROGRAM"], "out/rectify")

page = (project / "README.md").read_text()
searched, by_hand = re.findall(r"out/rectify sample/(?:.*\\\n)*.*", page)
summary = textwrap.dedent(re.search(r"\n\n(    wrote .*\n(?:    .*\n)*)", page)[1])

run = subprocess.run(searched, shell=True, capture_output=True, text=True)
assert (run.returncode, run.stdout, run.stderr) == (0, "", summary), run
subprocess.run(by_hand, shell=True, check=True)
