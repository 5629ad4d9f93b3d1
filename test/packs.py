#!/usr/bin/env python3
"""Checks the built program's packed files against Python's, from files and from pipes."""
import os, random, struct, subprocess

random.seed(5)


def pack(source, out="packed", **options):
    command = [os.environ["PROGRAM"], "pack", source, "--out", out]
    return subprocess.run(command, stderr=subprocess.PIPE, **options).stderr.decode()


def check(qubits, shots, ending=b"\n", edit=lambda text: text):
    planes = [random.getrandbits(shots) for _ in range(qubits)]
    expected = b"QSHOTS01" + struct.pack("<QQ", qubits, shots)
    expected += b"".join(plane.to_bytes((shots + 7) // 8, "little") for plane in planes)
    text = bytearray(b"0" * qubits + ending) * shots
    for qubit, plane in enumerate(planes):
        text[qubit :: qubits + len(ending)] = format(plane, f"0{shots}b").encode()[::-1]
    with open("text", "wb") as file:
        file.write(edit(text))

    with open("text", "rb") as file:
        for source, options in [("text", {}), ("-", {"stdin": file}), ("-", {"input": edit(text)})]:
            assert pack(source, **options) == ""
            with open("packed", "rb") as packed:
                assert packed.read() == expected, (qubits, shots, source)
            os.remove("packed")


for qubits, shots in [(1, 3_000_001), (2, 25_000_000), (50, 1_200_003), (2048, 1100), (2049, 600)]:
    check(qubits, shots)
check(6, 700_001, b"\r\n", lambda text: b"\xef\xbb\xbf" + text[:-2])

# Seven longer lines leave the size as it would be with one more shot.
check(6, 700_001, edit=lambda text: text[:-49] + text[-49:].replace(b"\n", b"\r\n"))

check(2, 2_000_000)
os.symlink("target", "link")
assert pack("text", "link") == "" and os.path.islink("link") and os.path.getsize("target") == 500_024

with open("text", "ab") as file:
    file.write(b"0x\n")
assert pack("text") == "qshot: line 2000001: a shot has to be a line of the digits 0 and 1\n"
assert sorted(os.listdir()) == ["link", "target", "text"]
