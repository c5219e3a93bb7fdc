// What hints do to a game's report and its data.
import ./assembler
import ./helpers { compared, dungeon, report }

fn doubts(source: Str, hinted: Str) -> List<Text> {
  game = assembler.assemble(source)
  compared(game.code, game.data, hinted).doubts
}

test "hinted fields are swapped and counted, but aren't printed among the layouts" {
  source = "func 0\n load16 r0, [r15+a]\n ret 0\n a:\n u16 1\n u32 2, 3\n u8 65, 66"
  expect report(source, "0x10000002 u32, 2 times, every 4\n0x1000000a u8, 2 times, every 1")
    == "globals\n  0x10000000  u16\n\nno doubts\n\n3 fields to swap, 10 of 12 bytes\n"
}

test "a hinted field ends no guess" {
  expect doubts("func 1\n shl r0, r0, 1\n load16 r0, [r0+a]\n ret 0\n a: zero 8", "0x10000004 u8")
    == [
      "conflict   0x10000004, 2 bytes: u16 at code 0x10, u8 at hint 1",
      "guessed    0x10000000, 8 bytes: nothing limits the array of stride 2 at code 0x10",
    ]
}

test "a hint can't settle a conflict by taking a side" {
  expect doubts(dungeon, "0x10000048 u32")[0]
    == "conflict   0x10000048, 4 bytes: u32 at code 0x80, u8 at code 0x88, u32 at hint 1"
}

test "hints that disagree with each other, or with themselves, are a conflict" {
  hinted = "0x10000002 u16\n0x10000000 u32\n0x10000000 u16\n0x10000000 u32\n0x10000006 u16, 2 times, every 1"
  expect doubts("func 0\n ret 0\n zero 9", hinted) == [
    "conflict   0x10000000, 4 bytes: u16 at hint 1, u32 at hint 2, u16 at hint 3",
    "conflict   0x10000006, 3 bytes: u16 at hint 5",
    "untouched  0x10000004, 2 bytes",
  ]
}
