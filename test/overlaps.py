#!/usr/bin/env python3
"""Arrays of one type take linear time, however they overlap and in whatever order they're found.

Each game has 2^17 arrays of 2^17 elements. Taking a step for each element of each would be minutes.
"""
import os
import random
import struct
import subprocess
import sys

sys.dont_write_bytecode = True
from games import ADD, BAND, CALL, CONSTANT, FUNC, LOAD16, LOAD32, MUL, RETURN, START, op

COUNT = LENGTH = 1 << 17
TABLE = 4 * COUNT  # The pointers come first, and then the elements.
READER = [op(FUNC, 1), op(LOAD16, 0, 0), RETURN]


def by_pointers(_addresses):
    return [op(BAND, 0, 0, CONSTANT, COUNT - 1), op(MUL, 0, 0, CONSTANT, 4),
            op(LOAD32, 0, 0, 0, START), op(ADD, 0, 0, 1), op(CALL)]


def by_constants(addresses):
    return [each for address in addresses for each in (op(ADD, 0, 1, CONSTANT, address), op(CALL))]


def orders(rng):
    """Yields the arrays' first elements. There are two pools, with a gap between them."""
    firsts = sorted(rng.randrange(LENGTH) + 3 * LENGTH * (i % 2) for i in range(COUNT))
    yield "ascending", firsts
    yield "descending", firsts[::-1]
    yield "alternating", [firsts[i // 2 if i % 2 else -1 - i // 2] for i in range(COUNT)]
    yield "shuffled", rng.sample(firsts, COUNT)


def check(route, firsts, stride):
    addresses = [START + TABLE + stride * first for first in firsts]
    code = [op(FUNC, 2), op(BAND, 1, 1, CONSTANT, LENGTH - 1), op(MUL, 1, 1, CONSTANT, stride)]
    with open("code", "wb") as file:
        file.write(b"".join(READER + code + route(addresses) + [RETURN]))

    data = bytearray(struct.pack(f">{COUNT}I", *addresses) + b"abcdef"[:stride] * (5 * LENGTH))
    with open("big", "wb") as file:
        file.write(data)

    if route is by_pointers:
        data[:TABLE] = struct.pack(f"<{COUNT}I", *addresses)
    for pool in [f for f in firsts if f < LENGTH], [f for f in firsts if f >= LENGTH]:
        for element in range(min(pool), max(pool) + LENGTH):
            data[TABLE + stride * element:TABLE + stride * element + 2] = b"ba"

    subprocess.run([os.environ["PROGRAM"], "convert", "code", "big", "--out", "converted"],
                   check=True, stdout=subprocess.DEVNULL, timeout=30)
    with open("converted", "rb") as file:
        assert file.read() == data


rng = random.Random(1)
for name, firsts in orders(rng):
    for route in by_pointers, by_constants:
        print(name, route.__name__, flush=True)
        check(route, firsts, rng.choice([2, 4, 6]))
