// mixtures.tests compares the skim's answers with the plain ones. These say which functions it
// takes.
import ./assembler
import ./helpers { compared }

fn is_skimmed(lines: [Str]) -> Bool {
  game = assembler.assemble("f: func 1\n {lines.join("\n")}\n n: u32 4\n t: zero 48")
  _ = compared(game.code, game.data)
  heads = Outline.of(game.code)
  var skimmer = Skim.new(heads, game.data.size), found = Collector.new()
  skimmer.read(game.code, 0, edit found)
}

const body = "shl r6, r4, 1\n add r6, r6, r4\n shl r6, r6, 2\n add r7, r6, t\n load32 r1, [r7]\n"
  + "load16 r2, [r6+t+4]\n blt r1, r2, skip\n add r9, r9, 1\n skip: add r4, r4, 1"

test "the usual loops over a table are skimmed" {
  limit = each("move r5, 4", "load32 r5, [r15+n]", "load16 r5, [r15+n+2]", "move r5, r0")
  end = each("done: ret 0", "done: ret r4", "done: ret r9")
  expect is_skimmed([limit, "top:", body, each("blt r4, r5, top", "bne r4, r5, top"), end])
  expect is_skimmed([limit, "bge r4, r5, done", "top:", body, "blt r4, r5, top", end])
  expect is_skimmed([limit, "top: bge r4, r5, done", body, "jump top", end])
}

test "a loop that returns a tally is skimmed, unless that may skip values" {
  start = "move r5, 4\n top: add r9, r9, 1"
  expect is_skimmed([start, body, "blt r4, r5, top", "ret r9"])
  more = each("add r9, r9, 1", "add r9, r9, 2", "move r9, 3")
  expect is_skimmed([start, more, body, "blt r4, r5, top", "ret 0"])
  expect not is_skimmed([start, more, body, "blt r4, r5, top", "ret r9"])
}

test "a loop that reads before its pointer is skimmed if it has a limit" {
  lowered = "top: shl r6, r4, 2\n add r6, r6, t\n load16 r1, [r6-{each(2, 4, 6)}]\n add r4, r4, 1"
  expect is_skimmed(["move r4, 2", "move r5, 4", lowered, "blt r4, r5, top", "ret 0"])
  expect not is_skimmed(["move r5, r0", lowered, "blt r4, r5, top", "ret 0"])
}

test "a visitor is skimmed" {
  expect is_skimmed([
    "load8 r1, [r0]", "load32 r0, [r0+4]", "beq r0, r15, a", "call r0, f", "a: ret 0",
  ])
}

test "what needs more than one pass is left to the flow module" {
  expect not is_skimmed(["top: load32 r0, [r0]", "add r4, r4, 1", "blt r4, r0, top", "ret 0"])
  expect not is_skimmed(["beq r0, r15, a", "move r0, t", "a: load8 r0, [r0]", "ret 0"])
  expect not is_skimmed([
    "move r1, 4",
    "bge r0, r1, a",
    "top:",
    body,
    "blt r4, r0, top",
    "a: ret 0",
  ])
}
