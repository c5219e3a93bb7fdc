# Reviews

## 2027-01-08, at 9284abf
Two bugs were found. Neither is in `--report`.

### Bug 1. `table[id - 1]` swaps what's before the table, and none of the table
It happens when the load's own offset does the subtracting, as compilers often have it.

    main: func 0
      load8 r0, [r15+id]
      shl r0, r0, 1
      add r0, r0, table
      load16 r1, [r0-2]
      out r1
      ret 0
    id: u8 1
    name: u8 65, 66, 67
    table: u16 1, 2, 3

Assemble that, and `convert` it with no hints.

- **Right:** `01 41 42 43 01 00 02 00 03 00`, with a guessed array at 0x10000004. README.md says of
  `table[id - 1]` that "the array starts at `table`, so the element before isn't swapped", and the owner
  settled it that way. That's the answer if a `sub` does the subtracting, whether it comes before the
  shift, after it, or after the address is added.
- **Seen:** `01 41 43 42 00 01 00 02 00 03`. `ABC` becomes `ACB`, and the table isn't converted, so the
  game shows 256 and not 1. There are doubts, but they call the table untouched:

      guessed    0x10000002, 2 bytes: nothing limits the array of stride 2 at code 0x20
      untouched  0x10000001, 1 byte
      untouched  0x10000004, 6 bytes

- The true hint `count 0x10000004 3` is listed as `unused`, and changes nothing. A count at the guess's
  own address, `count 0x10000002 4`, converts the table and clears the guess, but still gives `ACB`.
- The same happens to 8-byte records that are read at `[r0-8]` and `[r0-4]`, and if the 2 is subtracted
  from the table's address before the index is added.
- With `[r0+table-2]` the whole table is converted, but `ABC` still becomes `ACB`.

### Bug 2. One hinted copy from a byte offset takes minutes
The game streams its music through a 4 KB buffer.

    main: func 0
      load32 r1, [r15+position]
      add r1, r1, music
      move r0, buffer
      move r2, 4096
      call r0, memcpy
      move r5, 4096
    play: load8 r6, [r4+buffer]
      add r4, r4, 1
      blt r4, r5, play
      ret 0
    memcpy: func 3
      ret r0                  ; The hint leaves its body out.
    position: u32 0
    buffer: zero 4096
    music: zero 1048576

Assemble that, and `infer` it with the one hint `copy 0x58`.

- **Right:** an answer in seconds. NOTES.md's rule 5 promises nearly linear time "with or without hints",
  and README.md says that it's slow "only if many other copies cover the same accessed bytes". This game
  has one copy, and 1 MB of data.
- **Seen:** the report took 438 seconds, on a busy machine. A like game with a real `memcpy` takes 1 second
  without the hint. With it, on an idle machine, the time grows as the buffer's size times the music's:

  | Buffer | Music | Time |
  |-|-|-|
  | 256 bytes | 256 KB | 6 s |
  | 1 KB | 256 KB | 24 s |
  | 4 KB | 256 KB | 92 s |
  | 4 KB | 1 MB | stopped at 280 s |

### Gaps for the owner to decide
The documents allow each of these. Each was tried, and can spoil data with no doubt but `untouched`.

1. **A count goes to every unlimited array at its address, whatever the stride.** Two points of two u16
   are read both as `points[i]` and as a flat list. `count ADDRESS 4` is true of the list, but also makes
   four points, so the `ABCDEFGH` that follows becomes `BADCFEHG`, with "no doubts". A hint can't say which
   array it means. Should a count that fits two strides be listed?
2. **Records of different kinds that go to one function get each other's fields.** A function reads a
   tag, and then a u32 only if the tag isn't 0. A record with the tag 0 has `ABCD` there, which becomes
   `DCBA`, with "no doubts".
3. **A buffer that's used for two things gives its fields to both.** With a true `copy` hint, a number and
   a name are each copied into one buffer, which is read as a u32 only after the first. The name `ABCD`
   becomes `DCBA`, unless something reads it as bytes.
4. **`apply` takes any data of the right size.** The example's layouts were applied to 76 random bytes,
   with no warning. So the layouts of another build of a game would scramble it.

These also do harm, but the owner has settled them, and they behave as README.md says: a fill of part of a
field, an index that's scaled and then goes through memory, and `table[id - 1]` when `id` can be 0.

### What else was tried, with nothing found
- About 48,000 random games with conflicts, extreme constants and every kind of hint, a fifth of them with a
  byte of code overwritten. None crashed. With `--report`, the report, data and layouts were the same as
  without, the summary agreed with a separate count, and `apply` restored the data. A refused game wrote
  no report.
- About 187,000 random games of loops, branches, calls, stored pointers and hinted copies. The 142,000 whose
  only doubts were untouched bytes were run on a separate emulator. Each field that they used in the data
  was swapped, and so was the place that it had been copied from.
- `--report` to an input, another output, a link, a device, a pipe, a full disk and a path that can't be a
  file. Code, data and layouts that are cut short or empty. Hints with CRLF. `convert`'s output piped to `apply`.
- Counts on pointers that step in a loop, through memory, by a call and by recursion, and copies that are
  longer than the data.
