"""Writes large games with hints, each with the data that converting it should give."""
import random
import struct
import sys

from games import ADD, BAND, CALL, CONSTANT, FUNC, LOAD16, LOAD32, MOVE, MUL, RETURN, START, op

# Each game begins with its copy routine.
ROUTINE = [op(FUNC, 3), RETURN, op(FUNC, 5)]
COPY = ["copy 0"]


def copy(to, source, size):
    """A pointer is an offset in the data, or None to use r3."""
    pointers = [op(MOVE, r, 0, 3) if at is None else op(MOVE, r, 0, CONSTANT, START + at)
                for r, at in enumerate([to, source])]
    return pointers + [op(MOVE, 2, 0, CONSTANT, size), op(CALL)]


def records(count):
    """Each has a number, a u16 and some text."""
    return lambda order: struct.pack(order + "IH2s", 0x12345678, 0x1234, b"ab") * count


def read(at, register=15):
    return [op(LOAD32, 5, register, 0, at), op(LOAD16, 5, register, 0, at + 4)]


def index(count):
    """Makes r3 point to any of the first records."""
    return [op(BAND, 3, 3, CONSTANT, count - 1), op(MUL, 3, 3, CONSTANT, 8), op(ADD, 3, 3, CONSTANT, START)]


def relay(size):
    """One record is copied along a chain, whose calls are in no order. Only the last is read."""
    links = list(range(size // 32 - 2))
    random.Random(1).shuffle(links)
    code = [step for i in links for step in copy(8 * i, 8 * i + 8, 8)]
    return code + read(START), COPY, records(len(links) + 1)


def spawns(size):
    """Any slot of a table is copied from each of many templates."""
    slots, templates = size // 16, size // 32 - 3
    code = [step for i in range(templates) for step in copy(None, 8 * (slots + i), 8)]
    return index(slots) + code + read(0, 3), COPY, records(slots + templates)


def prefabs(size):
    """Each of many objects is copied from any template of a table, and is read by its own address."""
    templates, objects = size // 16, size // 48 - 2
    code = index(templates)
    for at in range(8 * templates, 8 * (templates + objects), 8):
        code += copy(at, None, 8) + read(START + at)
    return code, COPY, records(templates + objects)


def saves(size):
    """Half of the data is restored from the other half, by copies of many lengths."""
    count = size // 16
    code = index(count) + read(0, 3)
    for i in range(size // 32 - 3):
        code += copy(0, 8 * count, 8 * (count - i))
    return code, COPY, records(2 * count)


def slide(size):
    """All the data moves down by one record, and only the first is read."""
    return copy(0, 8, size - 8) + read(START), COPY, records(size // 8)


def shifts(size):
    """The same, by many long copies that overlap."""
    calls = size // 32 - 2
    code = [step for i in range(calls) for step in copy(8 * i, 8 * i + 8, size - 8 * calls)]
    return code + read(START), COPY, records(size // 8)


def buffers(size):
    """Many long copies overlap, but only one record is read, and it's in none of them."""
    code = [step for i in range(size // 32 - 2) for step in copy(8 + i, size // 4 + 2 * i, size // 2)]
    return code + read(START), COPY, lambda order: records(1)(order) + b"a" * (size - 8)


def settled(size):
    """Each of a million tables has a count, and many hints give the same fields."""
    count = size // 16 - 1
    code = [op(MUL, 3, 3, CONSTANT, 4)] + [op(LOAD16, 5, 3, 0, START + 16 * i) for i in range(count)]
    hints = [f"count {START + 16 * i} 2" for i in range(count)]
    hints += [f"{START + 16 * i + 8} u32, {count - i} times, every 16" for i in range(count)]
    return code, hints, lambda order: struct.pack(order + "H2sH2sI4s", 1, b"ab", 2, b"cd", 3, b"efgh") * count


if __name__ == "__main__":
    code, hints, data = globals()[sys.argv[1]](int(sys.argv[2]))
    for name, contents in [("code", b"".join(ROUTINE + code + [RETURN])), ("hints", "\n".join(hints).encode()),
                           ("big", data(">")), ("little", data("<"))]:
        with open(name, "wb") as file:
            file.write(contents)
