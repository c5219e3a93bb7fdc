#!/usr/bin/env python3
"""A hinted copy from or to any offset of a long array takes seconds, and stays within the array."""
import os
import subprocess
from pathlib import Path


def check(size, window, stride=1, width=1, every=1, is_limited=False, is_source=True, route="forward"):
    """The game reads one of each `every` numbers at the destination. They conflict unless they're aligned."""
    print(size, window, stride, width, every, is_limited, is_source, route, flush=True)
    step, length = width * every, window if is_source else size
    limit = f"move r2, {(size - window) // stride}\n blt r2, r1, done" if is_limited else ""
    music, buffer = ("r1", "r0") if is_source else ("r0", "r1")
    copy = f"move {music}, r1\n move {buffer}, buffer\n move r2, {window}\n call r0, memcpy"
    copier = {"forward": f"add r1, r1, music\n {copy}",
              "backward": f"move r2, music+{size - window}\n sub r1, r2, r1\n {copy}",
              "part": "add r0, r1, music\n call r0, outer"}[route]
    Path("game.s").write_text(f"""main: func 0
        load32 r1, [r15+position]\n {limit}\n mul r1, r1, {stride}\n {copier}\n move r5, {length}
        play: load{8 * width} r6, [r4+{"buffer" if is_source else "music"}]\n add r4, r4, {step}\n blt r4, r5, play
        done: load32 r1, [r15+score]\n ret 0
        outer: func 1\n add r0, r0, 4\n call r0, inner\n ret 0
        inner: func 1\n sub r1, r0, 4\n {copy}\n ret 0
        memcpy: func 3\n ret r0
        position: u32 0\n buffer: zero {window}\n music: zero {size}\n score: u32 1\n""")
    program = os.environ["PROGRAM"]
    subprocess.run([program, *"assemble game.s --code code --data big".split()], check=True)
    Path("hints").write_text(f"copy {os.path.getsize('code') - 16}\n")
    big = bytearray((b"abcd" * (2 + (window + size) // 4)))
    Path("big").write_bytes(big)
    report = subprocess.run([program, *"convert code big --hints hints --out converted".split()],
                            check=True, stdout=subprocess.PIPE, text=True, timeout=60).stdout

    def swap(start, end, step, width):
        lanes = [big[start + i:end:step] for i in range(width)]
        for i in range(width):
            big[start + i:end:step] = lanes[width - 1 - i]

    swap(0, 4, 4, 4)
    swap(len(big) - 4, len(big), 4, 4)
    read, other = (4, 4 + window), (4 + window, len(big) - 4)
    if not is_source:
        read, other = other, read
    swap(*read, step, width)
    if stride % step == 0:
        swap(*other, step, width)
    assert Path("converted").read_bytes() == big
    assert ("\n  conflict" in report) == (stride % width != 0)
    assert ("\n  guessed" in report) != is_limited and "\n  outside" not in report


check(1 << 20, 4096)
check(1 << 20, 4096, is_limited=True)
check(1 << 20, 4096, width=2)
check(1 << 20, 1 << 16, width=4)
check(1 << 22, 1 << 16, stride=4, width=4)
check(1 << 22, 1 << 16, stride=8, width=2, every=4, is_limited=True)
check(1 << 20, 4096, width=2, is_source=False)
check(1 << 22, 1 << 16, stride=8, width=4, is_source=False)
check(15 << 20, 1 << 19, stride=2, width=2)
check(1 << 20, 4096, route="backward")
check(1 << 20, 4096, route="part")
