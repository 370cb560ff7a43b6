#!/usr/bin/env python3
# Runs the built program on large plans of awkward shapes, written here from FORMAT.md alone.
# An argument sets the number of steps.
import os
import struct
import subprocess
import sys
import zlib

SIZE = int(sys.argv[1]) if len(sys.argv) > 1 else 100_000


def number(n):
    out = bytearray()
    while n > 127:
        out.append(n & 127 | 128)
        n >>= 7
    return bytes(out) + bytes([n])


def listed(items):
    return number(len(items)) + b"".join(items)


def numbers(ns):
    return listed([number(n) for n in ns])


def section(letter, body):
    framed = letter + number(len(body)) + body
    return framed + struct.pack("<I", zlib.crc32(framed))


# Each step is (inputs, workers). It's expected to give 1 row, and in each worker it gives 20, in 1 ms.
# Every step has all the names in `pool`, which are each a kind and a text.
def capture(revision, steps, finished=1, pool=((1, b"secret"),)):
    names = listed([number(kind) + number(len(text)) + text for kind, text in pool])
    used = numbers(range(len(pool)))
    second = [20, finished, 1000] if revision == 1 else [15, 0, 600]
    readings = listed([b"".join(map(number, reading)) for reading in ([5, finished, 400], second)])
    plan, by_worker = [], {}
    for step, (inputs, workers) in enumerate(steps):
        plan.append(number(11) + number(1) + used + numbers(inputs) + numbers(workers))
        for worker in workers:
            by_worker.setdefault(worker, []).append(number(step) + readings)
    return b"".join(
        [b"QPLN", section(b"H", number(revision)), section(b"N", names)]
        + [section(b"P", listed(plan))]
        + [section(b"W", number(worker) + listed(done)) for worker, done in by_worker.items()]
    )


def save(name, contents):
    with open(name, "wb") as file:
        file.write(contents)


def run(*args):
    return subprocess.check_output([os.environ["PROGRAM"], *args], timeout=60)


shapes = {
    # There are 2^SIZE paths from the root to the first step.
    "self-joins": (1, [([], [0])] + [([step, step], [0]) for step in range(SIZE)]),
    "wide": (2, [([], [step]) for step in range(SIZE)] + [(range(SIZE), [0])]),
    "many-workers": (2, [([], range(SIZE + 1))]),
    "many-stopped-workers": (2, [([], range(SIZE + 1))]),
}
for name, (revision, steps) in shapes.items():
    save(name, capture(revision, steps, finished=0 if "stopped" in name else 1))
    shown = run("show", name)
    assert f"Time over all workers: {SIZE + 1:,}.000 ms\n".encode() in shown, name
    leaves = sum(1 for inputs, _ in steps if not inputs)
    found = run("estimates", name)
    assert found.count(b"1 estimated, 20.0 actual") == leaves, name
    run("redact", name, "-o", name + ".safe")
    assert run("show", name + ".safe") == shown.replace(b"secret", b"table_0"), name
    compared = run("compare", name, name)
    assert b"change 0.000 ms\nNo step changed.\n" in compared, name
    assert compared.count(b"; before: 20x too low\n") == len(steps), name
    for report in [shown, found, compared]:
        assert (b"Stopped early" in report) == ("stopped" in name), name

# All the steps are alike, but only the first ones are alike all the way down.
compared = run("compare", "self-joins", "wide")
assert b"No step changed." in compared and compared.count(b"low; before: 20x too low\n") == SIZE
assert compared.count(b"; before: 20x too low\n") == SIZE + 1
assert compared.endswith(b": 20x too low, after #0; before: 20x too low\n")

# No two steps are alike, so each has a line of its own.
compared = run("compare", "wide", "wide.safe")
assert compared.count(b"  Append [secret]\n") == compared.count(b"  Append [table_0]\n") == SIZE + 1

# Each of those lines is a change of exactly 1 ms.
assert run("compare", "wide", "wide.safe", "--min-ms", "1") == compared
left_out = f" ms\nLeft out: {2 * (SIZE + 1):,} changes under 2 ms, 0.000 ms in all.\n\n"
assert left_out.encode() in run("compare", "wide", "wide.safe", "--min-ms", "2")

# Every step has a name and a value of a megabyte, and the values differ only at the end.
long = b"x" * 1_000_000
for name in ["before", "after"]:
    save(name, capture(*shapes["self-joins"], pool=[(1, long), (4, long + name.encode())]))
compared = run("compare", "before", "after")
assert compared.count(b" (values differ)\n") == SIZE + 1
run("redact", "before", "-o", "before.safe")
run("redact", "after", "--like", "before", "-o", "after.safe")
cut = ("x" * 128 + "…").encode()
assert run("compare", "before.safe", "after.safe") == compared.replace(
    b"[" + cut + b", '" + cut + b"']", b"[table_0, 'value_3']"
)
