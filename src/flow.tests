import ./facts { Facts, Seen }
import ./helpers { first_function }
import ./span

fn facts_of(source: Str) -> Facts {
  var collector = Collector.new()
  follow(first_function(source), 1000, Tables.new(), Hints {}, edit collector)
  var found = collector.finish()
  var seen = Seen.new()
  found.settle(Tables.new(), edit seen)
  found
}

fn assignments(source: Str) -> List<(Value, Base)> {
  found = facts_of(source)
  found.list.map(((_, fact)) => {
    :assign(pointer, to) = fact else panic("there's another kind of fact")
    (found.value(pointer), to)
  })
}

// Returns the offsets from r0 that the one load reaches, where "load" stands for that load.
fn offsets(lines: [Str]) -> span.Span {
  body = lines.join("\n").replace("load", "shl r9, r1, 2\n add r9, r0, r9\n load32 r9, [r9]")
  found = facts_of("func 3\n {body}\n ret 0")
  for (_, fact) in found.list {
    if fact is :transfer(pointer) { return found.value(pointer).span }
  }

  panic("there's no load")
}

test "each way to write a counted loop gives the same eight elements" {
  eight = span.up_to(7).times(4)
  up = "move r1, 0\n move r2, 8"
  expect offsets([up, "a: load", "add r1, r1, 1", "blt r1, r2, a"]) == eight
  expect offsets([up, "a: load", "add r1, r1, 1", "bne r1, r2, a"]) == eight
  expect offsets([up, "a: bge r1, r2, b", "load", "add r1, r1, 1", "jump a", "b:"]) == eight
  expect offsets([up, "jump b", "a: load", "add r1, r1, 1", "b: blt r1, r2, a"]) == eight
  expect offsets(["move r1, 0", "move r2, 7", "a: load", "add r1, r1, 1", "bge r2, r1, a"]) == eight
  expect offsets(["move r1, 8", "a: sub r1, r1, 1", "load", "bne r1, r15, a"]) == eight
  expect offsets(["move r2, 8", "bge r1, r2, a", "load", "a:"]) == eight
}

test "a loop with no constant limit has a stride but no end" {
  expect offsets(["move r1, 0", "a: load", "add r1, r1, 3", "blt r1, r2, a"])
    == span.from_zero().times(12)
}

test "a pointer that steps to an end pointer is bounded" {
  found = facts_of(
    "func 1\n add r1, r0, 60\n a: load16 r2, [r0+2]\n add r0, r0, 6\n bne r0, r1, a\n ret 0"
  )
  :access(pointer, 2) = found.list[0].1 else panic("the load comes first")
  address = found.value(pointer)
  expect address.span.count() == 10 and address.inset == 2
}

test "pointers are merged where paths meet, but only in a register that's read" {
  fork = "func 2\n move r2, r0\n beq r0, r1, a\n move r2, r1\n a:"
  expect assignments("{fork} ret 0").is_empty()
  expect assignments("{fork} ret r2") == [
    (Value.of(:parameter(0, 0)), :merged(4, 2)),
    (Value.of(:parameter(0, 1)), :merged(4, 2)),
    (Value.of(:merged(4, 2)), :returned(0)),
  ]
}
