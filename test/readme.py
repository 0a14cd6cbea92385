#!/usr/bin/env python3
"""Runs README.md's examples, and compares what they print with their comments."""
import pathlib
import re
import subprocess
import sys

sys.dont_write_bytecode = True
from harness import PORT, names_in_root, running_server

top = pathlib.Path(__file__).resolve().parent.parent
examples = re.findall(r"```sh\n(.*?)```", (top / "README.md").read_text(), re.DOTALL)
assert len(examples) == 3

with running_server():
    for example in examples:
        script = "export PYTHONDONTWRITEBYTECODE=1\n" + example.replace("5640", str(PORT))
        printed = subprocess.check_output(["sh", "-c", script], cwd=top, text=True, timeout=60)
        assert printed.splitlines() == re.findall(r"print\(.*# (.*)", example), printed
        assert names_in_root() == []
