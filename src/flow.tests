import ./helpers { program_of }
import ./span

fn facts(source: Str) -> List<Fact> {
  program = program_of(source)
  var found = List<Fact>()
  follow(program, program.functions[0], 1000, Tables.new(), (_, fact) => found.push(fact))
  found
}

// Returns the offsets from r0 that the one load reaches, where "load" stands for that load.
fn offsets(lines: [Str]) -> span.Span {
  body = lines.join("\n").replace("load", "shl r9, r1, 2\n add r9, r0, r9\n load32 r9, [r9]")
  for fact in facts("func 3\n {body}\n ret 0") {
    if fact is :load(address, _) { return address.span }
  }

  panic("there's no load")
}

test "each way to write a counted loop gives the same eight elements" {
  eight = span.up_to(7).times(4)
  up = "move r1, 0\n move r2, 8"
  expect offsets([up, "a: load", "add r1, r1, 1", "blt r1, r2, a"]) == eight
  expect offsets([up, "a: load", "add r1, r1, 1", "bne r1, r2, a"]) == eight
  expect offsets([up, "a: bge r1, r2, b", "load", "add r1, r1, 1", "jump a", "b:"]) == eight
  expect offsets([up, "jump b", "a: load", "add r1, r1, 1", "b: blt r1, r2, a"]) == eight
  expect offsets(["move r1, 0", "move r2, 7", "a: load", "add r1, r1, 1", "bge r2, r1, a"]) == eight
  expect offsets(["move r1, 8", "a: sub r1, r1, 1", "load", "bne r1, r15, a"]) == eight
  expect offsets(["move r2, 8", "bge r1, r2, a", "load", "a:"]) == eight
}

test "a loop with no constant limit has a stride but no end" {
  expect offsets(["move r1, 0", "a: load", "add r1, r1, 3", "blt r1, r2, a"])
    == span.from_zero().times(12)
}

test "a pointer that steps to an end pointer is bounded" {
  found =
    facts("func 1\n add r1, r0, 60\n a: load16 r2, [r0+2]\n add r0, r0, 6\n bne r0, r1, a\n ret 0")
  expect found[0] is :load(address, 2) and address.span.count() == 10 and address.inset == 2
}

test "pointers are merged where paths meet, but only in a register that's read" {
  fork = "func 2\n move r2, r0\n beq r0, r1, a\n move r2, r1\n a:"
  expect facts("{fork} ret 0").size == 1
  expect facts("{fork} ret r2") == [
    :assign(Value.of(:parameter(0, 0)), :merged(4, 2)),
    :assign(Value.of(:parameter(0, 1)), :merged(4, 2)),
    :assign(Value.of(:merged(4, 2)), :returned(0)),
  ]
}
