import ./helpers { program_of }

test "a loop's blocks, and the registers that stay live around it" {
  program = program_of("""
    func 2
      move r2, 0
    again:
      load8 r3, [r0]
      add r2, r2, r3
      bne r3, r1, again
      call r4, other
      ret r2
    other: func 1
      ret r0
    """)
  expect split(program, program.functions[0]) == [
    Block { start: 0, end: 2, next: 1 },
    Block { start: 2, end: 5, next: 2, target: 1, predecessors: [0, 1], live: 0b111 },
    Block { start: 5, end: 7, predecessors: [1], live: 0b101 },
  ]
}

test "a register stays live through blocks that don't mention it" {
  program = program_of("func 0\n jump c\n a: ret r5\n b: jump a\n c: jump b")
  expect split(program, program.functions[0]).map(block => block.live) == [0, 32, 32, 32]
}
