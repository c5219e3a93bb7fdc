"""Writes large games of several shapes, each with the data that converting it should give."""
import struct
import sys

START = 0x10000000
FUNC, RET, CALL, MOVE, ADD, SUB, MUL, BAND, LOAD8, LOAD16, LOAD32, STORE32, BNE, BLT, BGE = (
    0x01, 0x02, 0x03, 0x05, 0x10, 0x11, 0x12, 0x13, 0x20, 0x21, 0x22, 0x32, 0x41, 0x42, 0x43)
CONSTANT = 0xFF


def op(opcode, a=0, b=0, c=0, constant=0):
    return struct.pack(">BBBBI", opcode, a, b, c, constant)


RETURN = op(RET, c=CONSTANT)


def table(size):
    """One unbounded table fills the data. Each record points to a random-looking other one."""
    count = size // 12
    code = [op(FUNC, 1), op(MUL, 0, 0, CONSTANT, 12), op(ADD, 0, 0, CONSTANT, START),
            op(LOAD32, 1, 0), op(LOAD16, 1, 0, 0, 4), op(LOAD32, 0, 0, 0, 8), op(BNE, 0, 15, 0, 24),
            RETURN]
    return code, lambda order: b"".join(
        struct.pack(order + "IH2sI", i, i & 0xFFFF, b"ab", START + i * 7919 % count * 12)
        for i in range(count))


def samples(size):
    """The most fields that the data can hold."""
    code = [op(FUNC, 1), op(MUL, 0, 0, CONSTANT, 2), op(LOAD16, 0, 0, 0, START), RETURN]
    return code, lambda order: struct.pack(order + "H", 0x1234) * (size // 2)


def calls(size):
    """A chain of functions passes one pointer down, and each reads another field."""
    count = size // 32 - 1
    code = [op(FUNC), op(MOVE, 0, 0, CONSTANT, START), op(CALL, constant=32), RETURN]
    for i in range(count):
        code += [op(FUNC, 1), op(LOAD32, 1, 0, 0, 4 * i), op(CALL, constant=32 * min(i + 2, count)),
                 RETURN]
    return code, lambda order: struct.pack(f"{order}{count}I", *range(count))


def parts(size):
    """The same, but each function passes on a pointer to the next field, so the types nest deeply."""
    count = size // 40 - 2
    code = [op(FUNC), op(MOVE, 0, 0, CONSTANT, START), op(CALL, constant=32), RETURN]
    for i in range(count):
        code += [op(FUNC, 1), op(LOAD32, 1, 0), op(ADD, 0, 0, CONSTANT, 4),
                 op(CALL, constant=72 + 40 * i), RETURN]
    return code + [op(FUNC, 1), RETURN], lambda order: struct.pack(f"{order}{count}I", *range(count))


def cascade(size):
    """The code links a list, so each node's type is only known once the one before is placed."""
    count = size // 16 - 4
    code = [op(FUNC), op(MOVE, 0, 0, CONSTANT, START)]
    for i in range(count - 1):
        code += [op(ADD, 1, 0, CONSTANT, 8 * i + 8), op(STORE32, 1, 0, 0, 8 * i)]
    code += [op(LOAD16, 1, 0, 0, 4), op(LOAD32, 0, 0), op(BNE, 0, 15, 0, 8 * len(code)), RETURN]
    return code, lambda order: struct.pack(order + "IH2s", 0, 0x1234, b"ab") * count


def loops(size):
    """One function is a single nest of loops, with every register live in all of them."""
    depth = size // 16 - 16
    code = [op(FUNC, 15)] + [op(ADD, 1 + i % 14, 1 + i % 14, CONSTANT, 1) for i in range(depth)]
    code += [op(BLT, 1 + i % 14, 0, 0, 8 + 8 * i) for i in reversed(range(depth))]
    code += [op(LOAD32, 0, 15, 0, START), RETURN]
    return code, lambda order: struct.pack(order + "I", 0x12345678)


def named(count):
    """Records that each have a number and a name."""
    return lambda order: struct.pack(order + "I8s", 0x12345678, b"ABCDEFGH") * count


def steps(size):
    """One index is scaled by two million additions and subtractions, with the address among them."""
    count = size // 16 - 8
    code = [op(FUNC, 1)] + [op(ADD, 1, 1, 0)] * count + [op(ADD, 1, 1, CONSTANT, START)]
    code += [op(SUB, 1, 1, 0)] * (count - 12) + [op(LOAD32, 1, 1), RETURN]
    return code, named(1000)


def indexes(size):
    """One sum has as many different indexes as will fit, which is too many to follow."""
    code = [op(FUNC, 1)]
    for i in range(size // 32 - 1):
        code += [op(LOAD8, 2, 0, 0, i), op(BAND, 2, 2, CONSTANT, 1),
                 op(MUL, 2, 2, CONSTANT, 12 + 24 * i), op(ADD, 1, 1, 2)]
    return code + [op(LOAD32, 1, 1, 0, START), RETURN], lambda order: named(1000)(">")


def checks(size):
    """Every register holds a sum of eight indexes, one of which is checked again and again."""
    count = size // 16 - 64
    code = [op(FUNC, 8)] + [op(MUL, i, i, CONSTANT, 12) for i in range(8)]
    code += [op(ADD, 1, 1, i) for i in (0, *range(2, 8))]
    code += [op(ADD, i, 1, CONSTANT, 12 * i) for i in range(2, 15)]
    end = len(code) + 2 * count + 14
    for i in range(count):
        code += [op(MOVE, 15, 0, CONSTANT, 12 * (count - i)), op(BGE, 0, 15, 0, 8 * end)]
    return code + [op(LOAD32, 15, i, 0, START) for i in range(1, 15)] + [RETURN], named(1000)


def windows(size):
    """Two long indexes have strides of 12 and 8, so each inner array overlaps the ones around it."""
    count = size // 32
    code = [op(FUNC, 2), op(BAND, 0, 0, CONSTANT, count - 1), op(BAND, 1, 1, CONSTANT, count - 1),
            op(MUL, 0, 0, CONSTANT, 12), op(MUL, 1, 1, CONSTANT, 8), op(ADD, 0, 0, 1),
            op(LOAD32, 0, 0, 0, START), RETURN]
    words = 5 * (count - 1) + 1  # Only the second and the last but one aren't reached.
    return code, lambda order: b"".join(
        struct.pack((">" if i in (1, words - 2) else order) + "I", i) for i in range(words))


def pool(size):
    """A table's pointers lead all over one pool of samples, where a mask limits a long index."""
    count, length = size // 16, 1 << 15
    samples = (size - 4 * count) // 2
    starts = [0, samples - length] + [i * 1299709 % (samples - length) for i in range(count - 2)]
    code = [op(FUNC, 2), op(BAND, 0, 0, CONSTANT, count - 1), op(MUL, 0, 0, CONSTANT, 4),
            op(LOAD32, 0, 0, 0, START), op(BAND, 1, 1, CONSTANT, length - 1),
            op(MUL, 1, 1, CONSTANT, 2), op(ADD, 0, 0, 1), op(LOAD16, 0, 0), RETURN]
    return code, lambda order: struct.pack(
        f"{order}{count}I", *(START + 4 * count + 2 * start for start in starts)
    ) + struct.pack(order + "H", 0x1234) * samples


def relays(size):
    """A scaled index goes down a chain of functions and back up, and each shares one helper."""
    count = size // 40 - 3
    code = [op(FUNC, 1), op(MUL, 0, 0, CONSTANT, 4), op(CALL, constant=72),
            op(BAND, 0, 0, CONSTANT, 30), op(LOAD16, 0, 0, 0, START), RETURN, RETURN, op(FUNC, 1), op(RET)]
    for i in range(count):
        code += [op(FUNC, 1), op(ADD, 0, 0, CONSTANT, 4), op(CALL, constant=56),
                 op(CALL, constant=112 + 40 * i), op(RET)]
    return code + [op(FUNC, 1), op(RET)], lambda order: struct.pack(order + "16H", *range(16))


def fields(size):
    """A million tables have two fields each, which are named by address from the highest down."""
    count = size // 16 - 2
    code = [op(FUNC, 1), op(MUL, 0, 0, CONSTANT, 8)]
    for at in reversed(range(START, START + 16 * count, 16)):
        code += [op(LOAD16, 1, 0, 0, at + 6), op(LOAD32, 1, 0, 0, at)]
    return code + [RETURN], lambda order: struct.pack(order + "I2sH", 1, b"ab", 2) * (2 * count)


def chain(size):
    """Each table stops at a pointer, until the last element of the next shows that it's its own."""
    count = size // 40 - 1
    code = [op(FUNC, 1), op(MUL, 0, 0, CONSTANT, 4)]
    words = []
    for at in range(START, START + 16 * count, 16):
        before = max(at - 16, START)
        words += [0, 0, at + 12, before + 4]
        code += [op(LOAD32, 1, 0, 0, at), op(ADD, 2, 0, CONSTANT, before), op(STORE32, 2, 1),
                 op(LOAD32, 1, 15, 0, at + 12), op(LOAD32, 1, 1)]
    words[3] = 0
    return code + [RETURN], lambda order: struct.pack(f"{order}{len(words)}I", *words)


if __name__ == "__main__":
    code, data = globals()[sys.argv[1]](int(sys.argv[2]))
    for name, contents in ("code", b"".join(code)), ("big", data(">")), ("little", data("<")):
        with open(name, "wb") as file:
            file.write(contents)
