#!/usr/bin/env python3
"""The largest game, with a report of millions of lines, gives the same answers with --report."""
import collections
import os
import random
import subprocess
import sys
from pathlib import Path

sys.dont_write_bytecode = True
from games import FUNC, LOAD8, LOAD16, LOAD32, RETURN, START, op

SIZE = 1 << 24


def run(command):
    return subprocess.run([os.environ["PROGRAM"], *command.split()],
                          check=True, stdout=subprocess.PIPE, timeout=120).stdout


# Scattered loads leave conflicts and gaps that seldom fold into series.
rng = random.Random(1)
loads = [op(rng.choice([LOAD8, LOAD16, LOAD32]), 0, 15, 0, START + rng.randrange(SIZE - 4))
         for _ in range(SIZE // 8 - 2)]
Path("code").write_bytes(b"".join([op(FUNC), *loads, RETURN]))
Path("big").write_bytes(rng.randbytes(SIZE))

printed = run("convert code big --out good --save-layouts good_layouts")
*doubts, _, last = printed.partition(b"\ndoubts\n")[2].splitlines()
counts = collections.Counter(line[:13] for line in doubts)
assert len(counts) == 2 and min(counts.values()) > 200_000
summary = b"doubts\n" + b"".join(b"%s%d\n" % each for each in counts.items()) + b"\n%s\n" % last

for command in "infer code big", "convert code big --out converted --save-layouts layouts":
    Path("report").write_text("an earlier report")
    assert run(f"{command} --report report") == summary
    assert Path("report").read_bytes() == printed

assert Path("converted").read_bytes() == Path("good").read_bytes()
assert Path("layouts").read_bytes() == Path("good_layouts").read_bytes()

# A device takes the report too.
assert run("convert code big --out again --report /dev/stdout") == printed + summary
assert Path("again").read_bytes() == Path("good").read_bytes()
