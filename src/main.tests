// These tests run the real main on a simulated machine.
import codec
import server/scenarios {
  CommandResult, check_all_or_nothing, main_host, read_file_bytes, run_command, write_file,
}
import system { FakeDisk }
import ./emulator
import ./helpers { dungeon }

// Runs a test's commands on a machine that has this game's source, code and data.
fn with_game(source: Str, scene: fn()) {
  scenarios.run(main, autostart: false, files: [("game.s", source)], () => {
    expect run_command("assemble game.s --code code --data level") == CommandResult {}
    scene()
  })
}

fn contents(name: Str) -> List<u8> { read_file_bytes(name) else panic("{name} is missing") }

fn refusal(exit_code: u8, message: Str) -> CommandResult {
  CommandResult { exit_code, stderr: "relayout: {message}\n" }
}

test "convert writes the example's data, and prints what infer does" with scenarios {
  with_game(dungeon, () => {
    converted = run_command("convert code level -o out")
    expect converted == run_command("infer code level") and converted.exit_code == 0
    expect converted.stdout.ends_with("\n20 fields to swap, 60 of 76 bytes\n")
    expect contents("out").chunks(12).map(bytes => codec.hex(bytes)) == [
      "0a0000001e00010000000000",
      "fa0000005000040038000010",
      "84030000c800090030000010",
      "a08601008813320030000010",
      "380000102800000000000000",
      "07000000b801ee010b020000",
      "11223344",
    ]
  })
}

test "the saved layouts convert the data, and convert it back" with scenarios {
  with_game(dungeon, () => {
    expect run_command("convert code level -o out --save-layouts layouts").exit_code == 0
    expect run_command("apply layouts level -o again") == CommandResult {}
    expect run_command("apply layouts out -o back") == CommandResult {}
    expect contents("again") == contents("out") and contents("back") == contents("level")
    expect run_command("apply layouts code -o wrong")
      == refusal(1, "line 1 of the layouts: the layouts are for data of another size")
  })
}

test "empty data converts to empty data" with scenarios {
  with_game(dungeon, () => {
    write_file("empty", "")
    expect run_command("convert code empty -o out").exit_code == 0 and contents("out").is_empty()
  })
}

test "bad input is refused, and nothing is written" with scenarios {
  with_game(dungeon, () => {
    write_file("short", contents("code")[..12])
    write_file("bad.s", "func 0\nfly\n")
    expect run_command("convert short level -o out")
      == refusal(1, "code offset 0x8: the instruction is cut short")
    expect run_command("assemble bad.s --code out --data other")
      == refusal(1, "line 2: there's no such instruction")
    expect run_command("convert code missing -o out")
      == refusal(2, "missing: no such file or folder")
    expect read_file_bytes("out") is none
  })
}

test "hinted fields are saved, so apply needs no hints" with scenarios {
  with_game(dungeon, () => {
    write_file("hints", "0x10000036 u16, 2 times, every 8")
    converted = run_command("convert code level --hints hints -o out --save-layouts layouts")
    expect converted == run_command("infer code level --hints hints")
    expect converted.stdout.ends_with("\n22 fields to swap, 64 of 76 bytes\n")
    expect run_command("apply layouts out -o back") == CommandResult {}
    expect contents("back") == contents("level") and contents("layouts").contains("0x10000036 u16")
  })
}

const dungeon_hints: Str = embed "../examples/dungeon.hints"

test "the example's hints settle its guess" with scenarios {
  with_game(dungeon, () => {
    write_file("hints", dungeon_hints)
    report = run_command("infer code level --hints hints").stdout
    expect report.contains("  0x10000040  u16[4], stride 2\n") and report.ends_with("""
      doubts
        conflict   0x10000048, 4 bytes: u32 at code 0x80, u8 at code 0x88
        untouched  0x10000007, 1 byte, 4 times, every 12

      22 fields to swap, 64 of 76 bytes

      """)
  })
}

const memset: Str = embed "../examples/memset.s"

test "the memset example's conflict names its store, and a fill hint settles it" with scenarios {
  with_game(memset, () => {
    expect run_command("infer code level").stdout.ends_with("""
      doubts
        conflict   0x10000000, 4 bytes: u32 at code 0x20, u8 at code 0x48
        guessed    0x10000000, 4 bytes: nothing limits the array of stride 1 at code 0x48

      1 field to swap, 2 of 6 bytes

      """)
    write_file("hints", "fill 0x38\n")
    expect run_command("infer code level --hints hints").stdout
      == "globals\n  0x10000000  u32\n  0x10000004  u16\n\nno doubts\n\n2 fields to swap, 6 of 6 bytes\n"
  })
}

test "bad hints are refused, and nothing is written" with scenarios {
  with_game(dungeon, () => {
    write_file("hints", "; The color.\n0x10000049 u32")
    expect run_command("convert code level --hints hints -o out --save-layouts layouts")
      == refusal(1, "line 2 of the hints: an address or a field is outside the data")
    expect run_command("convert code level --hints missing -o out")
      == refusal(2, "missing: no such file or folder")
    expect read_file_bytes("out") is none and read_file_bytes("layouts") is none
  })
}

test "no output may be an input or another output" with scenarios {
  with_game(dungeon, () => {
    before = contents("level")
    for command in [
      "convert code level -o ./level",
      "convert code level -o code",
      "convert code level -o new --save-layouts level",
      "convert code level -o new --save-layouts new",
      "convert code level --hints game.s -o ./game.s",
      "convert code level --hints game.s -o new --save-layouts game.s",
      "convert code level -o new --report level",
      "convert code level -o new --report ./new",
      "convert code level -o out --save-layouts new --report new",
      "convert code level --hints game.s -o new --report game.s",
      "infer code level --report ./level",
      "infer code level --report code",
      "infer code level --hints game.s --report game.s",
      "apply code level -o level",
      "assemble game.s --code game.s --data new",
      "assemble game.s --code new --data ./new",
    ] {
      expect run_command(command)
        == refusal(2, "an output would overwrite another of the command's files")
    }

    expect contents("level") == before
  })
}

test "whatever fails, the output is whole or absent" with scenarios {
  with_game(dungeon, () => check_all_or_nothing("convert code level -o out"))
}

test "neither the data nor the layouts are saved without the other" with scenarios {
  with_game(dungeon, () => {
    expect run_command("convert code level -o out --save-layouts missing/layouts")
      == refusal(2, "missing/layouts: no such file or folder")
    expect read_file_bytes("out") is none
    expect run_command("convert code level -o missing/out --save-layouts layouts")
      == refusal(2, "missing/out: no such file or folder")
    expect read_file_bytes("layouts") is none
  })
}

test "a convert that can't create its output leaves the way back to an earlier one" with scenarios {
  with_game(dungeon, () => {
    write_file("earlier", "DCBA")
    write_file("layouts", "layouts for 4 bytes\n0x10000000 u32\nend\n")
    expect run_command("convert code level --out missing/converted --save-layouts layouts")
      == refusal(2, "missing/converted: no such file or folder")
    expect run_command("apply layouts earlier --out restored") == CommandResult {}
    expect contents("restored") == "ABCD".bytes
  })
}

const both_files: List<Text> = ["out", "save-layouts"]
const all_files: List<Text> = ["out", "save-layouts", "report"]

// Converts to a file for each of these options, on a disk that `spoil` has prepared. Either they're
// all new and it prints what it should, or they're all as they were and it prints nothing.
fn check_all_or_none(
  names: [Text],
  has_earlier: Bool,
  spoil: nonblocking fn(edit FakeDisk),
) -> Int {
  good = run_command("convert code level {names.map(name => "--{name} good_{name}").join(" ")}")
  expect good.exit_code == 0
  if has_earlier {
    for name in names { write_file(name, "the earlier {name}") }
  }

  before = names.map(name => read_file_bytes(name))
  main_host().edit_disk(spoil)
  ran = run_command("convert code level {names.map(name => "--{name} {name}").join(" ")}")
  after = names.map(name => read_file_bytes(name))
  expect (ran == good and after == names.map(name => read_file_bytes("good_{name}")))
    or (ran.exit_code == 2 and ran.stdout.is_empty() and after == before)
  ran.exit_code
}

// Fails each call to the disk in turn. The last case is beyond the last call, so that's all of
// them.
fn check_failing_calls(names: [Text], most_calls: Int) {
  (has_earlier, passing) = (each(true, false), each(0..=most_calls))
  with_game(dungeon, () => {
    _ = check_all_or_none(names, has_earlier, disk => { disk.failing_calls = [passing] })
    if passing == most_calls {
      expect main_host().edit_disk(disk => not disk.failing_calls.is_empty())
    }
  })
}

test "whichever call to the disk fails, a convert replaces both files or neither" with scenarios {
  check_failing_calls(both_files, 100)
}

test "whichever call to the disk fails, a convert replaces all three files or none" with scenarios {
  check_failing_calls(all_files, 150)
}

fn check_room(names: [Text], room: Size, is_enough: Bool) {
  has_earlier = each(true, false)
  with_game(dungeon, () => {
    exit_code = check_all_or_none(names, has_earlier, disk => { disk.free_bytes = room })
    expect exit_code == if is_enough { 0 } else { 2 }
  })
}

test "however little room there is, a convert replaces both files or neither" with scenarios {
  room = each(0, 75, 76, 170, 200, 300)
  check_room(both_files, room, is_enough: room == 300)
}

test "however little room there is, a convert replaces all three files or none" with scenarios {
  room = each(0, 300, 650, 700, 800, 1000)
  check_room(all_files, room, is_enough: room == 1000)
}

test "data that ends on or around the end of a part is converted to its last byte" with scenarios {
  // A word lies across the join, at 2^18 bytes, if there's room for it.
  size = (1 << 18) + each(-1, 0, 1, 3, 67)
  original = List.filled_by(size, at => u8(at % 251))
  starts = [0, 61, (1 << 18) - 6, (1 << 18) - 2, (1 << 18) + 63].filter(at => at + 4 <= size)
  var expected = copy original, layouts = "layouts for {size} bytes\n"
  for at in starts {
    expected[at..at + 4].reverse()
    layouts.add("0x{(0x1000_0000 + at).hex(8)} u32\n")
  }

  scenarios.run(main, autostart: false, files: [("layouts", "{layouts}end")], () => {
    write_file("level", original)
    expect run_command("apply layouts level -o out") == CommandResult {}
    expect contents("out") == expected
  })
}

const templates = """
  func 0
    move r0, player
    move r1, 12
    call r0, clear
    load8 r1, [r15+kind]
    band r1, r1, 1
    mul r1, r1, 12
    add r1, r1, kinds
    move r0, staging
    move r2, 12
    call r0, copy
    move r1, r0
    move r0, player
    call r0, copy
    load32 r3, [r15+player]
    out r3
    load16 r3, [r15+player+4]
    out r3
    load8 r3, [r15+player+6]
    out r3
    load32 r4, [r15+player+8]
    load16 r3, [r4]
    out r3
    load16 r3, [r4+2]
    out r3
    load16 r3, [r15+scores]
    out r3
    load16 r3, [r15+scores+2]
    out r3
    move r0, saved
    move r1, scores
    move r2, 4
    call r0, copy
    move r0, scores
    move r1, 4
    call r0, clear
    ret 0
  copy: func 3
    move r4, r0
    add r2, r2, r1
  byte: load8 r3, [r1]
    store8 r3, [r4]
    add r4, r4, 1
    add r1, r1, 1
    blt r1, r2, byte
    ret r0
  clear: func 2
    move r4, r0
    add r1, r1, r0
  wipe: store8 r15, [r4]
    add r4, r4, 1
    blt r4, r1, wipe
    ret r0
  kinds: u32 1000
    u16 20
    u8 7, 65
    u32 sword
    u32 2000
    u16 30
    u8 9, 66
    u32 axe
  staging: zero 12
  player: zero 12
  sword: u16 3, 4
  axe: u16 5, 6
  scores: u16 100, 200
  saved: zero 4
  kind: u8 1
  """

const templates_report = """
  globals
    0x10000024  u32
    0x10000028  u16
    0x1000002a  u8
    0x1000002c  pointer to record1
    0x10000038  u16
    0x1000003a  u16
    0x10000040  u8

  record1, in 2 places from 0x10000030
    +0    u16
    +2    u16

  doubts
    untouched  0x10000007, 1 byte, 4 times, every 12
    untouched  0x1000003c, 4 bytes

  18 fields to swap, 52 of 65 bytes

  """

const headers = """
  func 0
    move r0, header
    move r1, first
    move r2, 6
    call r0, copy
    load32 r3, [r15+header]
    out r3
    load32 r3, [r15+header+4]
    out r3
    load16 r3, [r15+first]
    out r3
    move r0, price
    move r1, second
    load8 r2, [r15+size]
    call r0, copy
    load32 r3, [r15+price]
    out r3
    move r4, price
    move r5, price+4
  wipe: store8 r15, [r4]
    add r4, r4, 1
    blt r4, r5, wipe
    ret 0
  copy: func 3
    move r4, r0
    add r2, r2, r1
  byte: load8 r3, [r1]
    store8 r3, [r4]
    add r4, r4, 1
    add r1, r1, 1
    blt r1, r2, byte
    ret r0
  first: u32 1000, 2000
  header: zero 8
  second: u32 3000
  price: zero 4
  size: u8 4
  """

const headers_report = """
  globals
    0x10000000  u16
    0x10000008  u32
    0x1000000c  u32
    0x10000014  u32
    0x10000018  u8

  doubts
    copied     code 0x20 may move fields that aren't converted
    copied     code 0x70 may move fields that aren't converted
    conflict   0x10000000, 4 bytes: u32 at code 0x28, u16 at code 0x48
    untouched  0x10000004, 4 bytes
    untouched  0x10000010, 4 bytes

  3 fields to swap, 12 of 25 bytes

  """

test "a template that's only read through its copies is converted" with scenarios {
  with_game(templates, () => {
    write_file("hints", "copy 0x128\nfill 0x170 ; clear\n")
    expect run_command("convert code level --hints hints --out converted --save-layouts layouts")
      == CommandResult { stdout: templates_report }
    expect emulator.run(contents("code"), contents("converted"), true, 1000)
      == emulator.run(contents("code"), contents("level"), false, 1000)
    expect run_command("apply layouts converted --out back") == CommandResult {}
    expect contents("back") == contents("level")
  })
}

test "copies that can't be carried are listed, and a wrong offset is refused" with scenarios {
  with_game(headers, () => {
    write_file("hints", "fill 0x98\n\ncopy 184\n")
    write_file("wrong", "count 0x10000004 3\nfill 0x8\n")
    expect run_command("infer code level --hints hints") == CommandResult { stdout: headers_report }
    expect run_command("infer code level --hints wrong")
      == refusal(1, "line 2 of the hints: fill needs the code offset of a func or a store")
  })
}

const doubtful = """
  func 0
    move r4, 0
    move r5, 3
  monster: mul r6, r4, 8
    load32 r1, [r6+monsters]
    load16 r1, [r6+monsters+4]
    add r4, r4, 1
    blt r4, r5, monster
    load32 r1, [r15+flags]
    load8 r1, [r15+flags+3]
    load32 r2, [r15+lost]
    load16 r1, [r2]
    load8 r3, [r15+note]
    shl r3, r3, 1
    load16 r1, [r3+tune]
    move r0, saved
    move r1, flags
    load8 r2, [r15+note]
    call r0, copy
    ret 0
  copy: func 3
    add r2, r2, r1
  byte: load8 r3, [r1]
    store8 r3, [r0]
    add r0, r0, 1
    add r1, r1, 1
    blt r1, r2, byte
    ret 0
  monsters: u32 100
    u16 7
    u8 65, 66
    u32 200
    u16 8
    u8 67, 68
    u32 300
    u16 9
    u8 69, 70
  flags: u32 0x01020304
  lost: u32 0x20000000
  tune: u16 440, 494, 523
    u8 84, 85, 78, 69
  note: u8 2
    zero 1
  saved: zero 4
  """

test "infer puts its report in place of the file's contents, and prints a summary" with scenarios {
  with_game(doubtful, () => {
    write_file("hints", "copy 0xa0\ncount 0x10000000 2\n")
    write_file("report", "An earlier report, which was longer.\n".repeat(100))
    expect run_command("infer code level --hints hints --report report") == CommandResult {
      stdout: """
        doubts
          unused     1
          copied     1
          conflict   1
          stray      1
          guessed    1
          untouched  2

        12 fields to swap, 32 of 48 bytes

        """,
    }

    expect contents("report") == run_command("infer code level --hints hints").stdout.bytes
  })
}

test "there's no summary if infer can't write the report" with scenarios {
  with_game(dungeon, () => {
    expect run_command("infer code level --report missing/report")
      == refusal(2, "missing/report: no such file or folder")
  })
}

test "whatever fails, infer's report is whole or absent" with scenarios {
  with_game(dungeon, () => check_all_or_nothing("infer code level --report report"))
}

test "convert saves the same data and layouts with a report as without" with scenarios {
  with_game(doubtful, () => {
    write_file(
      "hints",
      """
        copy 0xa0
        count 0x10000020 3
        0x10000006 u8, 3 times, every 8
        0x10000007 u8, 3 times, every 8
        """,
    )
    convert = "convert code level --hints hints"
    expect run_command("{convert} -o out --save-layouts layouts --report report") == CommandResult {
      stdout: """
        doubts
          copied     1
          conflict   1
          stray      1
          untouched  2

        10 fields to swap, 28 of 48 bytes

        """,
    }

    printed = run_command("{convert} -o good --save-layouts good_layouts").stdout
    expect contents("report") == printed.bytes
    expect contents("out") == contents("good") and contents("layouts") == contents("good_layouts")
  })
}

test "a summary says if there are no doubts" with scenarios {
  source = "func 0\n load32 r1, [r15+score]\n out r1\n load8 r1, [r15+lives]\n out r1\n ret 0\n"
    + "score: u32 1000\n lives: u8 3"
  ending = "no doubts\n\n1 field to swap, 4 of 5 bytes\n"
  report = "globals\n  0x10000000  u32\n  0x10000004  u8\n\n{ending}"
  with_game(source, () => {
    expect run_command("convert code level --report report -o out")
      == CommandResult { stdout: ending }
    expect run_command("infer code level") == CommandResult { stdout: report }
    expect contents("report") == report.bytes
  })
}

test "no report is written for damaged code or hints" with scenarios {
  command = each("infer", "convert -o out")
  with_game(doubtful, () => {
    write_file("short", contents("code")[..12])
    write_file("hints", "copy 0xa0\ncount 0x10000020 0\n")
    expect run_command("{command} short level --report report")
      == refusal(1, "code offset 0x8: the instruction is cut short")
    expect run_command("{command} code level --hints hints --report report")
      == refusal(1, "line 2 of the hints: a count can't be 0")
    expect read_file_bytes("report") is none and read_file_bytes("out") is none
  })
}

test "apply and assemble don't take --report" with scenarios {
  command = each("apply layouts level -o out", "assemble game.s --code out --data other")
  with_game(dungeon, () => {
    write_file("layouts", "layouts for 76 bytes\nend\n")
    refused = run_command("{command} --report report")
    expect refused.exit_code == 2 and refused.stderr.contains("--report")
    expect read_file_bytes("out") is none and run_command(command) == CommandResult {}
  })
}

const unfollowed = """
  main: func 0
    load8 r0, [r15+a]
    band r0, r0, 3
    load8 r1, [r15+b]
    band r1, r1, 3
    sub r0, r0, r1
    shl r0, r0, 1
    load16 r1, [r0+table]
    load32 r2, [r15+key]
    bxor r2, r2, 4
    load8 r3, [r2]
    load32 r3, [r15+key+2]
    ret 0
  a: u8 3
  b: u8 1
    u16 7, 8, 9
  table: u16 1, 2, 3, 4
  key: u32 5
  """

test "untraced, blurred and outside instructions are listed and counted" with scenarios {
  with_game(unfollowed, () => {
    expect run_command("infer code level") == CommandResult {
      stdout: """
        globals
          0x10000000  u8
          0x10000001  u8
          0x10000002  u16[7], stride 2
          0x10000010  u32
          0x10000012  u32

        doubts
          untraced   code 0x50 uses or passes on an address that's worked out as a number
          blurred    code 0x38 may skip some of the elements that it's taken to reach
          outside    code 0x58 reaches outside the data

        8 fields to swap, 18 of 20 bytes

        """,
    }

    summary =
      "doubts\n  untraced   1\n  blurred    1\n  outside    1\n\n8 fields to swap, 18 of 20 bytes\n"
    expect run_command("convert code level -o out --save-layouts layouts --report report")
      == CommandResult { stdout: summary }
  })
}

test "edited layouts whose fields overlap are refused, and so is text as code" with scenarios {
  with_game(dungeon, () => {
    write_file("layouts", "layouts for 8 bytes\n0x10000000 u32\n0x10000002 u16\nend\n")
    write_file("letters", "ABCDEFGH")
    expect run_command("apply layouts letters -o out")
      == refusal(1, "line 3 of the layouts: a field overlaps another, or is outside the data")
    expect run_command("infer letters level")
      == refusal(1, "code offset 0x0: there's no such register")
  })
}
