#!/usr/bin/env python3
"""Games in which one type lies within itself all over the data get their reports in seconds."""
import os
import subprocess
from pathlib import Path

MEMSET = """main: func 0\n ret 0
memset: func 3\nbyte: add r4, r0, r3\n store8 r1, [r4]\n add r3, r3, 1\n blt r3, r2, byte\n ret r0\n"""
STORE = "u8 at code 0x20"


def records(kinds, count):
    """Each record is cleared, and then its last 8 bytes are set."""
    source = MEMSET
    for k in range(kinds):
        size = 16 + 4 * k
        source += f"""func 0\n move r5, {count}\neach{k}: mul r0, r4, {size}\n add r0, r0, table{k}
            call r0, init{k}\n add r4, r4, 1\n blt r4, r5, each{k}\n ret 0
            init{k}: func 1\n move r2, {size}\n call r3, memset\n store32 r2, [r0]
            add r0, r0, {size - 8}\n move r1, 32\n move r2, 8\n call r3, memset\n ret 0
            table{k}: zero {size * count}\n"""
    return source


def script(handlers, size):
    """A cursor is kept in memory, and each handler moves it on by another distance."""
    source = ""
    for step in range(1, handlers + 1):
        source += f"""func 0\n load32 r0, [r15+first]\n load8 r1, [r0]\n load16 r1, [r0+1]
            add r0, r0, {step}\n store32 r0, [r15+first]\n ret 0\n"""
    return source + f"zero {size}\n"


def tiles(count, fields, is_counted=True):
    """Every tile is cleared, and so is one record that has many fields."""
    limit = f"move r5, {count}" if is_counted else "load32 r5, [r15+last]"
    stores = "".join(f" store32 r2, [r0+{4 * i}]\n" for i in range(fields))
    return MEMSET + f"""func 0\n {limit}\neach: mul r0, r4, 16\n add r0, r0, tiles\n call r3, memset
        add r4, r4, 1\n blt r4, r5, each\n move r0, world\n call r0, init\n ret 0
        init: func 1\n call r3, memset\n{stores} ret 0
        tiles: zero {16 * count}\nworld: zero {4 * fields}\n"""


def run(command):
    return subprocess.run([os.environ["PROGRAM"], *command.split()],
                          check=True, stdout=subprocess.PIPE, text=True, timeout=40).stdout


def check(name, source, named, swaps_last=True):
    """Just the words at the two ends of the data are swapped. The first points just past itself."""
    print(name, flush=True)
    reader = "func 0\n load32 r0, [r15+first]\n load32 r0, [r15+last]\n ret 0\n"
    Path("game.s").write_text(f"first: u32 first+4\n{source}{reader}last: u32 2\n")
    run("assemble game.s --code code --data big")
    report = run("convert code big --out converted")
    conflicts = [line for line in report.splitlines() if line.startswith("  conflict")]
    assert conflicts and all(named in line for line in conflicts), conflicts[:3]
    assert report.count("\n  guessed") < 10
    big = Path("big").read_bytes()
    last = big[:-5:-1] if swaps_last else big[-4:]
    assert Path("converted").read_bytes() == big[3::-1] + big[4:-4] + last
    assert report.endswith(f" to swap, {8 if swaps_last else 4} of {len(big)} bytes\n")


def check_edited_layouts():
    """No hint settles a crowded cursor, but its fields can be added to the layouts."""
    print("edited layouts", flush=True)
    steps = "".join(f" add r1, r0, {step}\n store32 r1, [r15+cursor]\n" for step in (8, 12, 16))
    Path("game.s").write_text(f"""main: func 0\n load32 r0, [r15+cursor]\n load16 r1, [r0]
        {steps} load32 r1, [r15+last]\n ret 0
        cursor: u32 script\n script: u16 1, 2, 3, 4, 5\n zero 3999990\n last: u32 1\n""")
    run("assemble game.s --code code --data big")
    summary = run("convert code big --out converted --save-layouts layouts --report report")
    assert summary == "doubts\n  conflict   1\n  guessed    1\n\n2 fields to swap, 8 of 4000008 bytes\n"

    heading, cursor, *rest = Path("layouts").read_text().splitlines(keepends=True)
    Path("layouts").write_text("".join([heading, cursor, "0x10000004 u16, 500000 times, every 8\n", *rest]))
    assert run("apply layouts big --out edited") == ""
    expected = bytearray(Path("converted").read_bytes())
    expected[4:6], expected[12:14] = b"\1\0", b"\5\0"
    assert Path("edited").read_bytes() == expected


check("records", records(60, 500), STORE)
check("many kinds", records(1000, 8), STORE)
check("long tables", records(3, 279000), STORE)
for handlers in 3, 8, 200:
    check(f"{handlers} handlers", script(handlers, 16_000_000), "u8 at code 0x10", swaps_last=False)
check("tiles", tiles(1_000_000, 4096), STORE)
check("guessed tiles", tiles(500_000, 100_000, is_counted=False), STORE)
check_edited_layouts()
