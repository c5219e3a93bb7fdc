# Reviews

## 2027-01-08, at 9284abf
Two bugs were found. Neither is in `--report`.

### Bug 1. `table[id - 1]` swaps what's before the table, and none of the table
It happens when the load's own offset does the subtracting, as compilers often have it.

    main: func 0
      load8 r0, [r15+id]
      shl r0, r0, 1
      add r0, r0, table
      load16 r1, [r0-2]
      out r1
      ret 0
    id: u8 1
    name: u8 65, 66, 67
    table: u16 1, 2, 3

Assemble that, and `convert` it with no hints.

- **Right:** `01 41 42 43 01 00 02 00 03 00`, with a guessed array at 0x10000004. README.md says of
  `table[id - 1]` that "the array starts at `table`, so the element before isn't swapped", and the owner
  settled it that way. That's the answer if a `sub` does the subtracting, whether it comes before the
  shift, after it, or after the address is added.
- **Seen:** `01 41 43 42 00 01 00 02 00 03`. `ABC` becomes `ACB`, and the table isn't converted, so the
  game shows 256 and not 1. There are doubts, but they call the table untouched:

      guessed    0x10000002, 2 bytes: nothing limits the array of stride 2 at code 0x20
      untouched  0x10000001, 1 byte
      untouched  0x10000004, 6 bytes

- The true hint `count 0x10000004 3` is listed as `unused`, and changes nothing. A count at the guess's
  own address, `count 0x10000002 4`, converts the table and clears the guess, but still gives `ACB`.
- The same happens to 8-byte records that are read at `[r0-8]` and `[r0-4]`, and if the 2 is subtracted
  from the table's address before the index is added.
- With `[r0+table-2]` the whole table is converted, but `ABC` still becomes `ACB`.

### Bug 2. One hinted copy from a byte offset takes minutes
The game streams its music through a 4 KB buffer.

    main: func 0
      load32 r1, [r15+position]
      add r1, r1, music
      move r0, buffer
      move r2, 4096
      call r0, memcpy
      move r5, 4096
    play: load8 r6, [r4+buffer]
      add r4, r4, 1
      blt r4, r5, play
      ret 0
    memcpy: func 3
      ret r0                  ; The hint leaves its body out.
    position: u32 0
    buffer: zero 4096
    music: zero 1048576

Assemble that, and `infer` it with the one hint `copy 0x58`.

- **Right:** an answer in seconds. NOTES.md's rule 5 promises nearly linear time "with or without hints",
  and README.md says that it's slow "only if many other copies cover the same accessed bytes". This game
  has one copy, and 1 MB of data.
- **Seen:** the report took 438 seconds, on a busy machine. A like game with a real `memcpy` takes 1 second
  without the hint. With it, on an idle machine, the time grows as the buffer's size times the music's:

  | Buffer | Music | Time |
  |-|-|-|
  | 256 bytes | 256 KB | 6 s |
  | 1 KB | 256 KB | 24 s |
  | 4 KB | 256 KB | 92 s |
  | 4 KB | 1 MB | stopped at 280 s |

### Gaps for the owner to decide
The documents allow each of these. Each was tried, and can spoil data with no doubt but `untouched`.

1. **A count goes to every unlimited array at its address, whatever the stride.** Two points of two u16
   are read both as `points[i]` and as a flat list. `count ADDRESS 4` is true of the list, but also makes
   four points, so the `ABCDEFGH` that follows becomes `BADCFEHG`, with "no doubts". A hint can't say which
   array it means. Should a count that fits two strides be listed?
2. **Records of different kinds that go to one function get each other's fields.** A function reads a
   tag, and then a u32 only if the tag isn't 0. A record with the tag 0 has `ABCD` there, which becomes
   `DCBA`, with "no doubts".
3. **A buffer that's used for two things gives its fields to both.** With a true `copy` hint, a number and
   a name are each copied into one buffer, which is read as a u32 only after the first. The name `ABCD`
   becomes `DCBA`, unless something reads it as bytes.
4. **`apply` takes any data of the right size.** The example's layouts were applied to 76 random bytes,
   with no warning. So the layouts of another build of a game would scramble it.

These also do harm, but the owner has settled them, and they behave as README.md says: a fill of part of a
field, an index that's scaled and then goes through memory, and `table[id - 1]` when `id` can be 0.

### What else was tried, with nothing found
- About 48,000 random games with conflicts, extreme constants and every kind of hint, a fifth of them with a
  byte of code overwritten. None crashed. With `--report`, the report, data and layouts were the same as
  without, the summary agreed with a separate count, and `apply` restored the data. A refused game wrote
  no report.
- About 187,000 random games of loops, branches, calls, stored pointers and hinted copies. The 142,000 whose
  only doubts were untouched bytes were run on a separate emulator. Each field that they used in the data
  was swapped, and so was the place that it had been copied from.
- `--report` to an input, another output, a link, a device, a pipe, a full disk and a path that can't be a
  file. Code, data and layouts that are cut short or empty. Hints with CRLF. `convert`'s output piped to `apply`.
- Counts on pointers that step in a loop, through memory, by a call and by recursion, and copies that are
  longer than the data.

## 2027-01-08, a second review, at 91c496d
Three more bugs were found. The code is the same as above, so bugs 1 and 2 are still there.

### Bug 3. Reading the next element of a record's array swaps what follows the array
A path has a 2-byte header, three points of two u16, and then a name. The game reads each point's x and y,
and the next point's x for all but the last.

    main: func 0
      load32 r0, [r15+current]
      move r5, 3
      move r6, 2
    point: shl r2, r1, 2
      add r2, r2, r0
      load16 r3, [r2+2]       ; points[i].x
      load16 r3, [r2+4]       ; points[i].y
      beq r1, r6, last
      load16 r3, [r2+6]       ; points[i + 1].x
    last: add r1, r1, 1
      blt r1, r5, point
      ret 0
    current: u32 path
    path: u8 1, 0
      u16 1, 2, 3, 4, 5, 6
      u8 65, 66, 67, 68

Assemble that, and `convert` it with no hints.

- **Right:** the name stays `ABCD`, and its 4 bytes at 0x10000012 are untouched. No load reaches them.
  That's the answer if the header's 2 is first added to the pointer or to the index, and the loads are at
  +0, +2 and +4. NOTES.md's rule 7 says that the spelling doesn't matter. Of a constant that's added last,
  it also says "the report differs, but the bytes that a limited index reaches don't".
- **Seen:** the name becomes `BACD`. The only doubts are untouched bytes, and those two aren't among them.
- It's the same if the next points are read by a separate loop of two passes, with no `beq`.
- If a u32 that the game reads is there in place of the name, it's listed as a conflict, and isn't converted.

### Bug 4. `table[a - b]` swaps what's before the table, with "no doubts"
The game looks up a distance, and only if `a >= b`.

    main: func 0
      load8 r0, [r15+a]
      band r0, r0, 3
      load8 r1, [r15+b]
      band r1, r1, 3
      blt r0, r1, done
      sub r0, r0, r1
      shl r0, r0, 1
      load16 r1, [r0+table]
      out r1
    done: ret 0
    a: u8 3
    b: u8 1
    name: u8 65, 66, 67, 68, 69, 70
    table: u16 1, 2, 3, 4

Assemble that, and `convert` it with no hints.

- **Right:** `u16[4]` at 0x10000008, with `ABCDEF` untouched, or else a doubt. The index is 0 to 3 for any
  a and b. NOTES.md's rule 8 says that bytes before an index's table stay as they are and are listed, and
  this isn't among README.md's limits. The answer is right if the game subtracts first, and then compares
  the difference with 4, so it breaks rule 7 too.
- **Seen:** `u16[7]` at 0x10000002, and "no doubts". The name becomes `BADCFE`.
- The true hint `count 0x10000008 4` is listed as `unused`, and changes nothing.
- Without the name, the array is printed at 0x0ffffffc and listed as `outside`, and none of it is converted.

### Bug 5. A game with a `memset` and no hints takes over 10 GB
Each kind of record is cleared by `memset`, and then has its last 8 bytes set to spaces. This is a game's
first run, whose report would show which hint to write. This Python prints its source:

    kinds, count = 60, 500
    print("main: func 0\n ret 0\nmemset: func 3\nbyte: add r4, r0, r3\n store8 r1, [r4]")
    print(" add r3, r3, 1\n blt r3, r2, byte\n ret r0")
    for k in range(kinds):
        size = 16 + 4 * k
        print(f"func 0\n move r5, {count}\neach{k}: mul r0, r4, {size}\n add r0, r0, table{k}")
        print(f" call r0, init{k}\n add r4, r4, 1\n blt r4, r5, each{k}\n ret 0")
        print(f"init{k}: func 1\n move r2, {size}\n call r3, memset\n store32 r2, [r0]")
        print(f" add r0, r0, {size - 8}\n move r1, 32\n move r2, 8\n call r3, memset\n ret 0")
        print(f"table{k}: zero {size * count}")

Assemble that, and `infer` it with no hints.

- **Right:** an answer in seconds, even if it's all conflicts. NOTES.md's rule 5 promises nearly linear time
  "with or without hints". README.md excepts data where "many different types or strides cover the same
  bytes", but this game indexes each byte by just its own table's stride and by `memset`. It also gives
  9 GB as the most memory that's known, for contrived code. This has at most 8 KB of code.
- **Seen,** on an idle machine. With the hint `fill 0x10`, each takes under 0.03 s and 30 MB.

  | kinds, count | Data | Time | Memory | `guessed` lines |
  |-|-|-|-|-|
  | 20, 1000 | 1.1 MB | 2 s | 1.0 GB | 15,606 |
  | 40, 500 | 1.9 MB | 9 s | 3.4 GB | 623,828 |
  | 60, 500 | 4.0 MB | 26 s | 10.3 GB | 2,199,460 |
  | 60, 1000 | 8.0 MB | stopped at about 35 s | over 13 GB | |

- Other ordinary code grows alike. A script's cursor that's kept in memory, and that eight handlers move on
  by 1 to 8 bytes, took 16 s and 5.3 GB for a script of 4 MB.
- A `memset` that's given only whole records can take minutes too. With a million 16-byte tiles and one
  record of 4,096 u32 fields, it took 95 s, and 0.03 s with the hint.

### More gaps for the owner to decide
Each was tried. The first two spoil data with no doubt but `untouched`. NOTES.md seems to allow them, as
"every element up to an array's limit counts, even if a comparison skips it", but README.md's limits don't
name them.

5. **A search that returns the table's end for "not found" makes the table one element longer.** The caller
   compares the result with the end before it reads. Four u16 are printed as `u16[5]`, and the `ABCD` after
   them becomes `BACD`. A true `count` is `unused`. It's right if the search is written in the caller.
6. **A limit that depends on another value is taken at its widest.** With `i < 4` and `j < 4 - i`,
   `table[i + j]` is `u16[7]`, and 6 bytes after the table are swapped. So is stepping back round a ring of
   four, by subtracting 1 and adding 4 if the result isn't below 4. A loop that steps a pointer, and reads
   `p[-1]` unless a separate count is 0, swaps the element before the table. Should these be blurred?
7. **The output and the layouts can come from different runs.** Then `apply` scrambles the data with no
   warning. It happened in 3 of 200 tries with two different converts to the same files at once, which
   both exited with 0, and in 2 of 71 converts that Ctrl-C stopped. NOTES.md only says that a crash may do it.
8. **A second `--hints` replaces the first,** with no message.
9. **The assembler reads `u32 table +4` as two words,** which moves all the data after it. `table + 4` is
   refused.

### What else was tried, with nothing found
- About 50 hand-written idioms of compiled code, each run on a separate emulator in both byte orders: loops
  that count down or walk backward, pointers that step before the load, range checks, clamps, rings, -1 for
  "none", relative pointers and a register that points to the globals. Apart from those above, each was
  right or had a doubt.
- Code and data that are replaced while they're read, by a rename and in place, 800 times. Each output came
  from one whole version. `convert` killed at a random moment left no partial or hidden file.
- Outputs to /dev/stdout and /dev/stderr when those are files, a full standard output, inputs in the wrong
  order, hints with a byte-order mark or Latin-1, and layouts with CRLF, a repeated line or a second copy.
- A stack that's passed down through 500 functions. At 64 KB it took under a second.

What README.md calls proved wasn't checked again.
