#!/usr/bin/env python3
# A report that's written to a pipe with no reader is lost output, and so exits with 3.
import os
import pathlib
import subprocess

example = pathlib.Path(__file__).resolve().parent.parent / "example"
reader, writer = os.pipe()
os.close(reader)
run = subprocess.run(
    [os.environ["PROGRAM"], example, "--through", "2026-12-31"],
    stdout=writer, stderr=subprocess.PIPE, text=True)
assert run.returncode == 3 and "the output is incomplete" in run.stderr, run
