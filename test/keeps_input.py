#!/usr/bin/env python3
"""Checks that `pack` never replaces its input. The simulated machine can't redirect from a file."""
import pathlib, subprocess

TEXT = pathlib.Path("text")


def check(command, lines):
    TEXT.write_bytes(b"01\n" * lines)
    done = subprocess.run(command, shell=True, capture_output=True, text=True)
    assert TEXT.read_bytes() == b"01\n" * lines, f"{command} replaced its input"
    assert (done.returncode, done.stderr) == (2, "qshot: --out is the input\n"), done


check('"$PROGRAM" pack - --out text < text', 3)
