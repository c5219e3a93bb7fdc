#!/usr/bin/env python3
"""Games in which one type lies within itself all over the data get their reports in seconds."""
import os
import subprocess
from pathlib import Path

MEMSET = """main: func 0\n ret 0
memset: func 3\nbyte: add r4, r0, r3\n store8 r1, [r4]\n add r3, r3, 1\n blt r3, r2, byte\n ret r0\n"""
STORE = "u8 at code 0x20"


def records(kinds, count):
    """Each record is cleared, and then its last 8 bytes are set."""
    source = MEMSET
    for k in range(kinds):
        size = 16 + 4 * k
        source += f"""func 0\n move r5, {count}\neach{k}: mul r0, r4, {size}\n add r0, r0, table{k}
            call r0, init{k}\n add r4, r4, 1\n blt r4, r5, each{k}\n ret 0
            init{k}: func 1\n move r2, {size}\n call r3, memset\n store32 r2, [r0]
            add r0, r0, {size - 8}\n move r1, 32\n move r2, 8\n call r3, memset\n ret 0
            table{k}: zero {size * count}\n"""
    return source


def check(name, source, named):
    """Only the numbers on either side of the game's own data may be swapped."""
    print(name, flush=True)
    reader = "func 0\n load32 r0, [r15+before]\n load32 r0, [r15+after]\n ret 0\n"
    Path("game.s").write_text(f"before: u32 1\n{source}{reader}after: u32 2\n")
    program = os.environ["PROGRAM"]
    subprocess.run([program, *"assemble game.s --code code --data big".split()], check=True)
    report = subprocess.run([program, *"convert code big --out converted".split()],
                            check=True, stdout=subprocess.PIPE, text=True, timeout=20).stdout
    conflicts = [line for line in report.splitlines() if line.startswith("  conflict")]
    assert conflicts and all(named in line for line in conflicts), conflicts[:3]
    assert report.count("\n  guessed") < 10
    big = Path("big").read_bytes()
    assert Path("converted").read_bytes() == big[3::-1] + big[4:-4] + big[:-5:-1]
    assert report.endswith(f"\n2 fields to swap, 8 of {len(big)} bytes\n")


check("records", records(60, 500), STORE)
