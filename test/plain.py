"""What the plain calculations share."""
import collections, struct


def read_outcomes(path):
    with open(path, "rb") as file:
        qubits, shots = struct.unpack("<8xQQ", file.read(24))
        planes = [file.read((shots + 7) // 8) for _ in range(qubits)]
    return collections.Counter(
        tuple(plane[n // 8] >> n % 8 & 1 for plane in planes) for n in range(shots)
    )


def mean_and_variance(counted, low, high):
    """Of the mean of (value, count) pairs, with README.md's 25 extra shots at the extremes."""
    shots = sum(count for _, count in counted)
    mean = sum(value * count for value, count in counted) / shots
    padded = counted + [(low, 12.5), (high, 12.5)]
    return mean, sum(count * (value - mean) ** 2 for value, count in padded) / (shots + 25) / shots
