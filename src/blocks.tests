import ./helpers { first_function }

test "a loop's blocks, and the registers that stay live around it" {
  function = first_function("""
    func 2
      move r2, 0
    again:
      load8 r3, [r0]
      add r2, r2, r3
      bne r3, r1, again
      call r4, other
      ret r2
    other: func 1
      ret r0
    """)
  expect split(function) == [
    Block { start: 0, end: 2, next: 1 },
    Block {
      start: 2,
      end: 5,
      next: 2,
      target: 1,
      can_merge: true,
      live: 0b111,
      looped: 0b1100,
      counts: 0b1100,
      rank: 1,
    },
    Block { start: 5, end: 7, live: 0b101, rank: 2 },
  ]
}

test "a register stays live through blocks that don't mention it" {
  function = first_function("func 0\n jump c\n a: ret r5\n b: jump a\n c: jump b")
  expect split(function).map(block => block.live) == [0, 32, 32, 32]
}

fn blocks_of(lines: [Str]) -> List<Block> {
  function = first_function("func 0\n {lines.join("\n")}")
  split(function)
}

test "a loop writes its own registers and its inner loops', but not its outer loop's" {
  found = blocks_of([
    "outer: move r1, 0",
    "inner: bge r1, r9, next",
    "move r2, 0\n jump inner",
    "next: move r3, 0\n blt r3, r9, outer",
    "move r4, 0\n ret 0",
  ])
  expect found.map(block => block.looped) == [0, 0b1110, 0b0100, 0, 0, 0]
  expect found.map(block => block.rank) == [0, 1, 2, 3, 4, 5]
}

test "a jump back isn't a loop unless it comes round again" {
  found =
    blocks_of(["beq r0, r1, away", "back: ret 0", "away: move r1, 0\n jump back", "jump back"])
  expect found.all(block => block.looped == 0)
  expect found[..3].map(block => block.rank) == [0, 2, 1]
}

test "a loop that tests at the bottom starts at its test" {
  found = blocks_of(["jump test", "body: add r1, r1, 1", "test: blt r1, r2, body", "ret 0"])
  expect found.map(block => block.looped) == [0, 0, 0b10, 0]
}
