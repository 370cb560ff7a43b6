#!/usr/bin/env python3
# Runs the built program on large plans of awkward shapes, written here from FORMAT.md alone.
# An argument sets the number of steps.
import os
import struct
import subprocess
import sys
import zlib

SIZE = int(sys.argv[1]) if len(sys.argv) > 1 else 50_000


def number(n):
    out = bytearray()
    while n > 127:
        out.append(n & 127 | 128)
        n >>= 7
    return bytes(out) + bytes([n])


def listed(items):
    return number(len(items)) + b"".join(items)


def numbers(ns):
    return listed([number(n) for n in ns])


def section(letter, body):
    framed = letter + number(len(body)) + body
    return framed + struct.pack("<I", zlib.crc32(framed))


# Each step is (inputs, workers). It's expected to give 1 row, and in each worker it gives 20, in 1 ms.
def capture(revision, steps, finished):
    second = [20, finished, 1000] if revision == 1 else [15, 0, 600]
    readings = listed([b"".join(map(number, reading)) for reading in ([5, finished, 400], second)])
    plan, by_worker = [], {}
    for step, (inputs, workers) in enumerate(steps):
        plan.append(number(11) + number(1) + numbers([0]) + numbers(inputs) + numbers(workers))
        for worker in workers:
            by_worker.setdefault(worker, []).append(number(step) + readings)
    return b"".join(
        [b"QPLN", section(b"H", number(revision)), section(b"N", listed([b"\x01\x06secret"]))]
        + [section(b"P", listed(plan))]
        + [section(b"W", number(worker) + listed(done)) for worker, done in by_worker.items()]
    )


def run(*args):
    return subprocess.check_output([os.environ["PROGRAM"], *args])


shapes = {
    # There are 2^SIZE paths from the root to the first step.
    "self-joins": (1, [([], [0])] + [([step, step], [0]) for step in range(SIZE)]),
    "wide": (2, [([], [step]) for step in range(SIZE)] + [(range(SIZE), [0])]),
    "many-workers": (2, [([], range(SIZE + 1))]),
    "many-stopped-workers": (2, [([], range(SIZE + 1))]),
}
for name, (revision, steps) in shapes.items():
    with open(name, "wb") as file:
        file.write(capture(revision, steps, finished=0 if "stopped" in name else 1))
    shown = run("show", name)
    assert f"Time over all workers: {SIZE + 1:,}.000 ms\n".encode() in shown, name
    leaves = sum(1 for inputs, _ in steps if not inputs)
    assert run("estimates", name).count(b"1 estimated, 20.0 actual") == leaves, name
    run("redact", name, "-o", name + ".safe")
    assert run("show", name + ".safe") == shown.replace(b"secret", b"table_0"), name
