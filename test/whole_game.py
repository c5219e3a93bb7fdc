"""Writes a game of many tables and small functions, with the data that converting it should give.

Usage: whole_game.py TABLES [TWIST...]

With 1600 tables and no twist, this is the game that README.md times. The twists are:
  packed    Fields aren't aligned, so there's no padding.
  summed    The loops add up the fields that they read.
  aliased   Only the main function calls the visitors, so records are found under two types.
  guessed   No loop has a constant limit.
  shuffled  The functions are in no order.
"""
import random
import struct
import sys

from games import ADD, BGE, BLT, BNE, CALL, CONSTANT, FUNC, LOAD8, LOAD16, LOAD32, MOVE, MUL, RET, START, op

OUT, SHL, BEQ = 0x06, 0x16, 0x40
LOADS = {1: LOAD8, 2: LOAD16, 4: LOAD32}
RECORDS, LOOPS = 250, 48
twists = sys.argv[2:]
rng = random.Random(1)


class Table:
    """Its records follow their count. A field is an offset, a width and any table that it points to."""

    def __init__(self, earlier):
        self.address = (earlier[-1].address + RECORDS * earlier[-1].stride if earlier else START) + 4
        self.stride = rng.randint(12, 64) if "packed" in twists else 4 * rng.randint(3, 16)
        self.fields, self.format, at = [], "", 0
        while at < self.stride:
            width = rng.choice([each for each in (1, 2, 4, 4) if at + each <= self.stride])
            padding = 0 if "packed" in twists else -at % width
            target = rng.choice(earlier) if width == 4 and earlier and rng.random() < 0.5 else None
            self.fields.append((at + padding, width, target))
            self.format += "x" * padding + " BH I"[width]
            at += padding + width

    def draw_record(self):
        return [rng.getrandbits(8 * width) if not target else 0 if rng.random() < 0.3
                else target.address + target.stride * rng.randrange(RECORDS)
                for _, width, target in self.fields]


# In a function, a jump's target is a position in the function, and a call's is the table to visit.
def visitor(table):
    code = [(FUNC, 1, 0, 0, 0), (MOVE, 8, 0, 0, 0)]
    for offset, width, target in table.fields:
        code.append((LOADS[width], 0, 8, 0, offset))
        code += [(BEQ, 0, 15, 0, len(code) + 2), (CALL, 0, 0, 0, target)] if target else [(OUT, 0, 0, 0, 0)]
    return code + [(RET, 0, 0, CONSTANT, 0)]


def scaling(stride):
    """Multiplies r4 into r6."""
    if rng.random() < 0.5:
        return [(MUL, 6, 4, CONSTANT, stride)]
    first, *rest = [bit for bit in range(7) if stride >> bit & 1]
    return [(SHL, 6, 4, CONSTANT, first)] + [
        step for bit in rest for step in [(SHL, 7, 4, CONSTANT, bit), (ADD, 6, 6, 7, 0)]]


def loop(table, visits):
    is_constant = "guessed" not in twists and rng.random() < 0.5
    limit = (MOVE, 5, 0, CONSTANT, RECORDS) if is_constant else (LOAD32, 5, 15, 0, table.address - 4)
    code = [(FUNC, 0, 0, 0, 0), (MOVE, 4, 0, CONSTANT, 0), limit]
    code += scaling(table.stride) + [(ADD, 0, 6, CONSTANT, table.address)]
    for offset, width, _ in rng.sample(table.fields, min(rng.randint(2, 5), len(table.fields))):
        base, constant = rng.choice([(0, offset), (6, table.address + offset)])
        code += [(LOADS[width], 1, base, 0, constant), (MOVE, 2, 0, CONSTANT, rng.randrange(200)),
                 (rng.choice([BEQ, BNE, BLT, BGE]), 1, 2, 0, len(code) + 4),
                 (ADD, 9, 9, 1, 0) if "summed" in twists else (OUT, 1, 0, 0, 0)]
    if visits:
        code.append((CALL, 0, 0, 0, table))
    return code + [(ADD, 4, 4, CONSTANT, 1), (BLT, 4, 5, 0, 3), (RET, 0, 0, CONSTANT, 0)]


def link(functions):
    """Takes each function with the table that it's the visitor of, if any."""
    starts, visitors = [0], {}
    for table, code in functions:
        visitors[table] = starts[-1]
        starts.append(starts[-1] + 8 * len(code))
    return b"".join(
        op(opcode, a, b, c, visitors[k] if opcode == CALL else start + 8 * k if opcode >= BEQ else k)
        for start, (_, code) in zip(starts, functions) for opcode, a, b, c, k in code)


def main():
    tables, functions, entry = [], [], [(FUNC, 0, 0, 0, 0)]
    for _ in range(int(sys.argv[1])):
        tables.append(Table(tables))
    for table in tables:
        functions.append((table, visitor(table)))
        functions += [(None, loop(table, i % 4 == 0 and "aliased" not in twists)) for i in range(LOOPS)]
        if "aliased" in twists:
            entry += [(MOVE, 0, 0, CONSTANT, table.address), (CALL, 0, 0, 0, table)]
    if "shuffled" in twists:
        rng.shuffle(functions)
    with open("code", "wb") as file:
        file.write(link([(None, entry + [(RET, 0, 0, CONSTANT, 0)])] + functions))
    with open("big", "wb") as big, open("little", "wb") as little:
        for table in tables:
            values = [value for _ in range(RECORDS) for value in table.draw_record()]
            for order, file in (">", big), ("<", little):
                file.write(struct.pack(order + "I" + table.format * RECORDS, RECORDS, *values))


main()
