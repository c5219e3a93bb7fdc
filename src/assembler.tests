import codec

test "code and data, worked by hand" {
  game = assemble("""
    main: func 2  ; a comment
    again:
      load16 r1, [r2-4]
      store32 r1, [r15+table]
      mul r3, r4, 12
      move r3, r4
      blt r1, r2, again
      call r5, main
      ret 0
    table: u32 next+1, -1
      zero 1
    next: u16 0x1234
      u8 7
    """)
  expect game.code.chunks(8).map(bytes => codec.hex(bytes)) == [
    "0102000000000000",
    "21010200fffffffc",
    "32010f0010000000",
    "120304ff0000000c",
    "0503000400000000",
    "4201020000000008",
    "0305000000000000",
    "020000ff00000000",
  ]
  expect codec.hex(game.data) == "1000000affffffff00123407"
}

test "a mistake is reported with its line" {
  expect assemble("func 0\nfly") fails Mistake { line: 2, problem: :unknown_word }
  expect assemble("move r16, 1") fails Mistake { line: 1, problem: :bad_operands }
  expect assemble("jump nowhere") fails Mistake { line: 1, problem: :bad_value }
  expect assemble("u8 256") fails Mistake { line: 1, problem: :out_of_range }
  expect assemble("zero -1") fails Mistake { line: 1, problem: :out_of_range }
  expect assemble("a: u8 1\na: u8 2") fails Mistake { line: 2, problem: :repeated_label }
  expect assemble("u8 1\na:") fails Mistake { line: 2, problem: :dangling_label }
  expect assemble("u8 1\nzero 0x1000000") fails Mistake { line: 2, problem: :too_large }
}

test "no operand makes it panic" (opcode: Opcode, operands: List<Text>) {
  _ = assemble("a: {opcode.name} {operands.join(" ")}") catch _ { return }
}

test "a label that would be read as something else is refused" {
  label = each("r1", "16", "room-1")
  expect assemble("room: u8 1, 2\n{label}: u8 3\nmove r0, {label}") fails Mistake {
    line: 2,
    problem: :bad_label,
  }
}

test "every label that's accepted stands for its own address" {
  pieces = ["", "a", "r", "1", "16", "0x", "-", "+"]
  label = "{each(pieces)}{each(pieces)}{each(pieces)}"
  if label is "" | "a" { return }
  game = assemble("a: u8 1, 2, 3\n{label}: u8 4\nmove r0, {label}") catch mistake {
    expect mistake == Mistake { line: 2, problem: :bad_label }
    expect label.contains("-") or label.contains("+") or not label.starts_with("a")
    return
  }

  expect codec.hex(game.code) == "050000ff10000003"
}
