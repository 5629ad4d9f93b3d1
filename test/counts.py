#!/usr/bin/env python3
"""Checks the built program's parity counts on files of many blocks, against Python's integers."""
import itertools, os, random, struct, subprocess

random.seed(1)


def check(qubits, shots, sets):
    planes = [random.getrandbits(shots) for _ in range(qubits)]
    with open("shots", "wb") as file:
        file.write(b"QSHOTS01" + struct.pack("<QQ", qubits, shots))
        for plane in planes:
            file.write(plane.to_bytes((shots + 7) // 8, "little"))

    names = [",".join(map(str, chosen)) for chosen in sets]
    output = subprocess.check_output([os.environ["PROGRAM"], "count", "shots", *names], text=True)
    rows = [row.split() for row in output.splitlines()[1:]]
    assert len(rows) == len(sets)
    for chosen, row in zip(sets, rows):
        parity = 0
        for qubit in chosen:
            parity ^= planes[qubit]
        odd = bin(parity).count("1")
        assert row[1:4] == [str(shots), str(shots - odd), str(odd)], (shots, row, odd)


# A tile has 8192 shots, and 2^20 shots make eight whole parts.
for shots in [1, 8191, 8193, 2**20 - 1, 2**20, 2**20 + 1, 3 * 2**20 + 13]:
    check(3, shots, [[0, 2], [2]])
check(70, 100_003, [range(70), [69, 0]])
check(6, 50_000_001, [[0], [0, 1], [5, 2, 3], range(6)])
check(22, 6_000_013, [*itertools.combinations(range(22), 2), range(22)])
