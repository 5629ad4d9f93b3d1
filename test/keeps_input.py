#!/usr/bin/env python3
"""Checks that `pack` never replaces its input. The simulated machine can't redirect from a file."""
import itertools, os, pathlib, subprocess

TEXT = pathlib.Path("text")


def check(command, lines):
    TEXT.write_bytes(b"01\n" * lines)
    done = subprocess.run(command, shell=True, capture_output=True, text=True)
    assert TEXT.read_bytes() == b"01\n" * lines, f"{command} replaced its input"
    assert (done.returncode, done.stderr) == (2, "qshot: --out is the input\n"), done


TEXT.touch()
os.symlink("text", "link")
os.link("text", "twin")
names = ["text", "./text", "link", "twin"]
ways = [
    "{pack} {name}",
    "{pack} - < {name}",
    "{pack} /dev/stdin < {name}",
    "{pack} - <> {name}",
    "(read heading; {pack} -) < {name}",
]

# The short text would be packed in order, and the long one in place.
for way, name, out, lines in itertools.product(ways, names, names, [3, 2000]):
    check(way.format(pack=f'"$PROGRAM" pack --out {out}', name=name), lines)
