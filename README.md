# relayout

relayout converts a game's data for a machine that stores the bytes of each number in the opposite order.
The bytes of every number have to be reversed, while text stays as it is, and nothing in the data says which
is which. So relayout reads the game's code, and notes the offset and width of every load and store.

It prints the records, arrays and pointers that it finds, and swaps each field that all the accesses agree
on. It also lists the places that it has doubts about, which you can check and then settle with hints. The
games are for an invented console, which is described [at the end](#the-console).

## Converting a game
Run these commands from the project's top. They build the program, assemble a small game into a code file
and a data file, and convert the data. The last two convert it back, and show that nothing was lost.

    stet build -o tmp/relayout
    tmp/relayout assemble examples/dungeon.s --code tmp/code --data tmp/data
    tmp/relayout convert tmp/code tmp/data --out tmp/converted --save-layouts tmp/layouts
    tmp/relayout apply tmp/layouts tmp/converted --out tmp/restored
    cmp tmp/data tmp/restored

`convert` prints this, as does `tmp/relayout infer tmp/code tmp/data`, which converts nothing:

    globals
      0x10000000  record1[3], stride 12
      0x10000024  record1
      0x10000040  u16[?], stride 2
      0x10000048  u32
      0x1000004b  u8

    record1, in 4 places from 0x10000000
      +0    u32
      +4    u16
      +6    u8
      +8    pointer to record2

    record2, in 2 places from 0x10000030
      +0    pointer to record2
      +4    u16

    doubts
      conflict   0x10000048, 4 bytes: u32 at code 0x80, u8 at code 0x88
      guessed    0x10000040, 8 bytes: nothing limits the array of stride 2 at code 0x58
      untouched  0x10000007, 1 byte, 4 times, every 12
      untouched  0x10000036, 2 bytes
      untouched  0x1000003e, 2 bytes

    20 fields to swap, 60 of 76 bytes

The report first gives the type at each address that the code names, and then the fields of each record.
Each line under `doubts` begins with one of these words:

| Doubt | Meaning | The bytes are |
|-|-|-|
| unused | A `count` hint fits no array, and is ignored. | |
| copied | A call of a hinted copy may move an access that can't be carried to its source. | |
| conflict | The accesses disagree on position or width. | left alone |
| untouched | No known access reaches them. | left alone |
| guessed | The code doesn't limit an array, so it's taken to run up to the next known object. | swapped where the accesses agree |
| stray | A field is used as a pointer, but it isn't null and leads outside the data. | swapped, but not followed |
| untraced | An instruction uses a number as an address, so what it reaches is unknown. | |
| blurred | An instruction's index arithmetic is beyond the limits below, and may skip some of the elements that it's taken to reach. | swapped where the accesses agree |
| outside | An instruction may reach outside the data. | |

The saved layouts have a line for each series of fields to swap, such as
`0x10000000 u32, 4 times, every 12`. You can edit them and `apply` them to the original data.

The program exits with 0 even if there are doubts, with 1 for damaged code, source, hints or layouts, and
with 2 for a bad command line or a file that's too large or can't be read or written. If `convert` can't
write one of its files, it leaves them all as they were.

### Keeping the report in a file
A whole game's report can be very long. `infer` and `convert` take `--report FILE`, which puts the whole
report in FILE, in place of what it held, and prints only a summary:

    tmp/relayout convert tmp/code tmp/data --out tmp/converted --report tmp/report

That prints:

    doubts
      conflict   1
      guessed    1
      untouched  3

    20 fields to swap, 60 of 76 bytes

Each number is how many lines of that kind the report has, so a series counts once. With no doubts, the
summary begins `no doubts`. No report is written for damaged code or hints, and no summary is printed if
a file can't be written. To see just the summary, give `--report /dev/null`.

## What's proved, and what's tested
The proofs start from the accesses that the analysis has found, along with any that hints add. Finding
them is only tested, so if one is missed or isn't real, the data can be wrong though all of this holds:
- A 2- or 4-byte field is swapped exactly when it's accessed, and every access that overlaps it has
  the same position and width. That goes for the fields that hints add too, directly or by way of a copy.
  Swapping reverses the field's bytes, and every other byte stays as it is.
- What's written to the output is all of that converted data, in order.
- Every conflicting or untouched byte is in the list of doubts, under the right heading, and no other
  byte is under those headings.
- Given a report's lines of doubts, the summary counts each kind exactly.
- Converting twice with the same layouts restores the data exactly. Any layouts that a run saves are those
  that made its output. If they aren't edited, `apply` reads back the same fields, so they restore it too.

Those proofs are about runs that finish, and don't rule out a crash. The steps around them are only tested:
- That each command passes the right things from one step to the next, and saves each file that it's asked
  for, under the right name.
- That a failure leaves the earlier files, which is tried with each call to the disk failing in turn.
- Printing the report and the summary, and their order.
- That the `--report` file holds the report that its summary counts, and that the option changes neither
  the report, the data nor the layouts.
- Reading layouts that a person has edited.

It's also proved that no code, however damaged, can crash the first steps of reading it: finding where the
functions begin, cutting them out, skimming the simple ones and decoding the others. The one exception is
a skim that meets 2^32 pointers in one piece of the code. Nor can any file of hints crash their parser.
That nothing else crashes is only tested, and so is that damage is refused, with the right message.

What hints add and leave out is only tested: on hand-written games, and on random ones that copy and fill
their records, which an emulator runs in both byte orders. There, unless a doubt says otherwise, each
swapped field that a copy writes has to be swapped alike at its source.

Finding the accesses is only tested: on hand-written games, on random planted layouts that have to be
recovered exactly, on random spellings of index arithmetic that have to match a plain multiplication, on
random tables whose fields are named in both ways, on random routes to the pointers into a table, on
random distances between pointers, on random differences of indexes, on random tables that are counted from
1 or read ahead, on random loops with two counts, on random chains of calls and returns
that hand on an index, and on random programs that an emulator runs in both byte orders. For the planted
layouts, and for random index arithmetic that's run on all its inputs, each known access also has to be a
real one, unless a doubt says otherwise. That leaves out the limits below whose doubt is "none", and
records of one type that are read in different ways, where NOTES.md allows more.

src/plain/ keeps the analysis without its shortcuts, and the tests check that both give the same reports,
layouts and data. If there are copies, that leaves out the conflicts' lines and which instruction a doubt
names, and for tangled code it's only the data, and only if nothing is guessed. The plain version has no
crowded types, and random games check that one never gets more swapped than it does there. The other doubts,
the running time, the assembler and the refusal to overwrite an input are only tested too.

## Settling doubts with hints
A hint tells the program something that the code doesn't show. `infer` and `convert` read a file of them
if you give `--hints FILE`. Hints are trusted, so a wrong one can spoil the data.

### From a conflict at a memset to its hint
The game in examples/memset.s clears its player with a `memset`, and then reads a u32 and a u16 there.

    tmp/relayout assemble examples/memset.s --code tmp/memset_code --data tmp/memset_data
    tmp/relayout infer tmp/memset_code tmp/memset_data

`memset` stores one byte at a time, which disagrees with the u32. So that isn't swapped, and the report ends:

    doubts
      conflict   0x10000000, 4 bytes: u32 at code 0x20, u8 at code 0x48
      guessed    0x10000000, 4 bytes: nothing limits the array of stride 1 at code 0x48

    1 field to swap, 2 of 6 bytes

The conflict names an instruction for each width, by its offset in the code. Look at the one that makes the
`u8`, at 0x48. It's the store in `memset`, which only sets bytes to one value, so their order doesn't matter
to it. Each instruction is 8 bytes, and the function's `func` is two instructions earlier, at 0x38. A `fill`
hint names the function by that offset:

    echo 'fill 0x38' > tmp/hints
    tmp/relayout infer tmp/memset_code tmp/memset_data --hints tmp/hints

Both fields are now swapped:

    globals
      0x10000000  u32
      0x10000004  u16

    no doubts

    2 fields to swap, 6 of 6 bytes

A conflict at a `memcpy` is settled in the same way, with a `copy` hint.

### Lengths and fields that the code doesn't show
In the first example, the tune's length is guessed, and nothing reads the last two bytes of each item.
examples/dungeon.hints settles both:

    count 0x10000040 4                ; The tune has four notes, with its final 0.
    0x10000036 u16, 2 times, every 8  ; Each item has a price that this game never reads.

Now `tmp/relayout infer tmp/code tmp/data --hints examples/dungeon.hints` prints the tune as `u16[4]`, and
ends with this:

    doubts
      conflict   0x10000048, 4 bytes: u32 at code 0x80, u8 at code 0x88
      untouched  0x10000007, 1 byte, 4 times, every 12

    22 fields to swap, 64 of 76 bytes

### Every kind of hint
Each line has one hint, in any order, and a hint is named by its line's number. Numbers are decimal or
hex, and there may be blank lines and `; comments`.

| Hint | Meaning |
|-|-|
| `fill 0x170` | The function at this code offset sets bytes to one value. Its body is left out, calling it merges no types, and each call returns that call's r0. For a loop that's written in place, give its store's offset, and that store isn't an access. |
| `copy 0x128` | The same, for a function that copies r2 bytes from r1 to r0. Each access in the destination's bytes also counts in the source's, wherever either pointer may lead, and pointers there are followed. That carries along chains of copies, but never from source to destination. |
| `count 0x10000004 3` | Each array that runs forward from this address, and that nothing limits, has this many elements. It's listed as `unused` if there's no such array, or that's beyond the data. |
| `0x1000000a u16, 3 times, every 8` | These fields count as known accesses, but end no guess. They're written as in saved layouts, and may also be `u8`, for text. |

A hint never overrules a known access. One that disagrees is a conflict, and is named as `u16 at hint 6`.
Hinted and carried fields aren't printed among the layouts. They're swapped, counted and saved like any
others, so `apply` needs no hints.

The file is refused, by its line, for a malformed hint, an offset that isn't what its hint needs, a `copy`
whose function hasn't three parameters, an address or field outside the data, a count of 0, or two hints
that differ about one function or one count.

## Limits
Many of the limits below are exceptions to these two rules about how the code may reach an array.

Within a function, an offset may be made by any mix of adding, subtracting, shifting left and
multiplying by constants, with the table's address added at any point. `((i << 1) + i) << 2` gives the
same layouts as `i * 12`, and `i * 12 + j * 2` gives records that each hold an array.

Code often names a field by its own address, as in `[r0+monsters+4]`. So the constant addresses that it
indexes or steps from with one stride are taken from the lowest up. One that's less than a stride past
the last table's start is a field of that table's records, and any other starts a new table. Where
indexes nest, the widest stride counts. The result is that of code that adds the table's start to the
index, and the field's offset straight afterwards.

### Limits that can spoil data with no doubt
The report may give no warning of these, so check a game for them yourself.

**Types and tables**
- Records of different kinds that go to one function get each other's fields, even if it checks a tag
  first. Text in one kind is swapped where another has a number. Likewise, all the uses of one array share
  its longest limit, so a copy from it may overrun if another use reaches further.
- Only their distance decides whether two addresses are in one table. `monsters+8` with a stride of 8 starts
  a new table, even if it's meant as the next monster. And an array that starts within a stride of another,
  with the same stride, is taken for a field of it.
- An array after a record's header, as in `[r2+2]`, starts at its lowest indexed field. A read of
  `points[i + 1].x` then keeps its own limit. It's taken for a field of `points[i]`, and may be swapped
  once more after the array with no doubt, if `points[i].x` and the fields before it are never indexed, if
  an inner index is added too, as in `rows[i + 1][j]`, or if only the data shows that the two reads go
  through the same pointer. If nothing limits them, the guess may leave out the last point's later fields.
- Code that reads only `points[i].y` and `points[i + 1].x` after a 2-byte header is the same as code that
  reads two fields with different limits after a 4-byte one. It's taken for that, so it can swap 2 bytes
  after its array, and it isn't listed.

**Indexes**

| The code | The doubt |
|-|-|
| Adds an index to one that it worked out from that and another, as in `x * 4 + ((x + y) & 1)`. Every pair of their values is taken to occur. | none |
| Adds two indexes that the same paths choose, other than by going round a loop, but masks one of them first. Every pair of their values is taken to occur. | none |
| Steps an offset by a recursive call, as in `f(offset + 8)`, and then masks it. That isn't seen as scaling, so it's taken to reach every element up to the mask, and the text between is swapped. | none |
| Limits an index by another value that varies, as in `j < 4 - i`, or skips an element by a separate count, as in `p[-1]` unless `i` is 0. The limit is taken at its widest, so `table[i + j]` gets 7 elements. So does stepping back round a ring of four, by subtracting 1 and perhaps adding 4. | none |
| Gets a pointer from a search that returns the table's end for "not found", and checks it in the caller. The table is taken to have one more element, and a true `count` is unused. | none |
| Hands on an index unscaled or as a constant, or hands on two that move together. Each is taken to reach every element up to its limit. | none, or guessed if nothing limits it |
| Loads an index from memory, however it was made, or puts a partly scaled one through an operation that isn't named above. It's taken to reach every element up to its limit. | none, or guessed if nothing limits it |
| Subtracts from an index that nothing limits, or only a comparison of the pointer, as in `table[id - 1]`, by a `sub` or by the offset of a load or a store. The array starts at `table`, so the element before isn't swapped even if `id` can be 0. | none, or guessed if nothing limits it |
| Lowers the address before it adds such an index, as in `[r0+table-2]`, or takes the 2 from a header's size. That can't be told from a table at the lower address, so what's before the table is swapped. | guessed, or none if a hint gives a count there |
| Subtracts last of all, if the sum also has an inner index, or a number that was added to the address first. The constant goes with that and not with `id`, so the array starts early. | guessed, or none if a hint gives a count there |
| Has a loop that's tested at its foot and runs just once. It's taken to have no limit, so a mask on its count gives the array's length. | none, or guessed if nothing else limits it |

So two indexes that move together aren't listed if the same branch chooses them and one is then masked, or
if a loop passes its two counts to a function that limits and adds them. The elements for the pairs that
never occur are swapped with no doubt. Listing those would also doubt pairs that are independent.

**Hints**
- Nothing checks that a function copies or fills, that a fill covers whole fields, or that a count or a field
  is right.
- A fill that covers only part of a field isn't listed. The field is still swapped, so on the new machine the
  fill sets the other end of the number. Clearing the first byte of the u32 0x11223344 leaves 0x00223344 on
  the old machine, but 0x11223300 on the new one.
- A `count` goes to every unlimited array at its address, whatever the stride. If points are also read as a
  flat list of u16, the list's count makes too many points.
- A buffer that's used for two things gives its fields to both. If a hinted copy brings a number and then a
  name into it, the name is swapped too, unless something reads it as bytes.
- A second `--hints` replaces the first.

**Files**
- Saved layouts hold the data's size but no checksum, so that they apply to edited data too. So `apply`
  takes any data of the right size, and the layouts of another build scramble it.
- The output and the layouts may come from different runs, after two converts to the same files at once, or
  one that Ctrl-C or a crash stops. `apply` then scrambles the data.
- The assembler reads `u32 table +4` as two words, which moves all the data after it. Write `table+4`.

### Limits that show in the report
**Indexes**

| The code | The doubt |
|-|-|
| Has more than 8 different indexes in one sum. | untraced if they leave gaps, or else blurred |
| Adds values that may each be the pointer, as in `p + i`, and never scales or limits the index first. | untraced |
| Indexes a table by a pointer's distance from a constant address, as in `names + (p - monsters)`, if the pointer was passed in or loaded. | untraced |
| Adds indexes that leave gaps, and then, before the address is added, changes the sum in a loop or on just one of two paths. Choosing a field of the record is fine. | untraced |
| Adds an index to a copy of itself that it loaded separately or worked out on each of two paths, or to some of its own bits, as in `i * 4 + (i & 1)`. Separate bit fields of one value are fine. | blurred |
| Masks an index by a constant whose bits aren't all next to each other, such as 5. | blurred |
| Masks a value that may not take every value of the mask's bits, as in `(i * 8) & 30`. A mask that can't change a lone index is fine. | blurred |
| Chooses among three or more offsets that are unevenly spaced, or that come in an order which leaves a gap. | blurred |
| Adds two indexes that the same loop changes, masked or not, or adds one to a pointer that the loop steps. Nested loops count as one if they share a head. | blurred |
| Adds two indexes that the same paths choose, other than by going round a loop. | blurred |
| Has a stride that differs between paths, or steps a pointer or an offset along each record. | blurred, or guessed if nothing limits it |
| Scales a number so that it skips values, and hands it on by any chain of calls and returns, from any of its callers. | blurred, or guessed if nothing limits it |
| Takes one index from another, as in `table[a - b]`, so that it's taken to reach before the table. It isn't if `a` is limited, and the function has compared the two on every path there, either way round. Only the latest 8 such comparisons count, and only for the difference's sign. | blurred |

**Tables**
- The code doesn't always show where a record starts. A table whose first fields are never indexed
  starts at its lowest indexed field, so a pointer to a whole record has another type, and ends a guess.
- A field's address has to be a constant where it's indexed. One that's passed in, loaded or chosen between
  two paths first isn't grouped, and nor is an offset that's added to the index, as in
  `(i * 8 + 4) + monsters`. Those give interleaved arrays, which are guessed separately.
- A pointer that steps counts by its own step, even if a wider index is then added to it. If it walks
  over a field and stops at an address that's past the end of the data, its length is guessed.
- A link that's read by its own address, as in `[r15+nodes+20]`, looks like a list's head that follows
  the table. So it ends a guess at the table that it's in, unless it's in the first element or in one
  that's already known to have the table's type.
- A backward walk passes a pointer of its own type. If that's all that marks the table's first element,
  the guess runs on into what's before the table, and is listed.

**Copies**
- A copy's call is listed as `copied` if r2 isn't a constant or a pointer is untraced, when nothing is
  carried, or if either of its ends cuts an access, when that one isn't.

### Crowded types
A type holds itself if its pointer steps by way of memory or a call, as a script's cursor does, or as
all records do once a `memset` with no hint is given both them and their parts. **A type that holds itself
at three or more strides is crowded once its places times its strides pass 2^20. Its accesses are then taken
to be made at every byte that it might reach.** So nothing is swapped there. Those bytes are listed as one
guess of stride 1, and as conflicts that name an instruction for each width. The layouts count only the
places that had been found. A `fill` or `copy` hint for the routine that's named usually settles it all.

What it might reach runs from its first place to the end of the data, or to objects after its last place
that lie too close together for it to step among. It's all the data if the type reaches backward, or if a
pointer or a hinted copy could lead on from those bytes.

No hint settles a crowded cursor, so even a script of aligned words that only one width reads is left alone.
To convert it, add its fields to the saved layouts, and `apply` them to the original data.

### Limits on time and memory
Inferring the layouts takes nearly linear time in the size of the code. Finding them in the data then
takes a step for each field in each place where it lies. Any number of arrays of one type and stride may
overlap. So may the elements of one array, as when a `memset` gives small tiles the fields of a large record.
They're then placed together, with the same accesses, though a doubt may name another instruction that makes
one. That keeps time and memory nearly linear, except in these cases:
- Many different types, or their arrays and parts, cover the same bytes. A crowded type counts as one.
- A type with many fields overlaps itself in places that aren't the elements of a few long arrays, such as
  their parts or where pointers lead. Or it gets those fields only once the data shows that two types are one.
- Elements that overlap are guessed, and have a pointer among their bytes.

Hints keep both nearly linear. Carrying takes a step for each access in each place of a destination, and
in each place of a source, and none for each pair of them. Calls share those steps if they have the same
pointer and size, or overlap and move their bytes equally far. A copy from or to any offset of an array, as
when music is streamed through a buffer, takes a step for each offset and each access, and none for each pair.
It's slow only if many other copies cover the same accessed bytes, or if one copy's places overlap in one of
the ways that are listed above, with its bytes for the fields. A copy of an element's own part is fine.

## Speed
`test/whole_game.py 1600` writes a game of 15 MB of code and 15 MB of data, in 1,600 tables. Converting
it on four cores, with the report and the layouts, takes about 90 ms and 40 MB. A quarter of that time
is writing and syncing the output. Each shortcut below falls back on a general method, with the same
answers:

| Modules | The shortcut | That game, where it doesn't apply |
|-|-|-|
| outline, reading, facts | Each core reads a piece of the code at a time, and keeps only its new facts. | With the functions shuffled: 0.17 s, 60 MB |
| skim | A function with at most one simple loop is read in one pass. | With loops that add up their fields: 0.85 s, 120 MB |
| placement, sealed | Tables that lead only to each other are placed whole, and their pointers checked afterwards. | With records that are found under two types: 0.45 s, 85 MB |

A `fill` or `copy` hint turns off the skim, and a copy also turns off the shortcut for tables and keeps
the instruction that made each access. That game then takes about 5 times as long with a fill, and 30
times as long and 130 MB with a copy. The largest games in test/hinted_games.py take up to 4 seconds and
1.9 GB. Those in test/crowds.py and test/streams.py take up to 5 seconds and 750 MB.

Accesses are kept as bit masks, so they're compared, listed and converted 64 bytes at a time. A tiny
game takes 6 ms.

The games in test/games.py have 16 MiB of code or of data. Most take under 4 seconds and under 1 GB.
One function of a million nested loops takes 15 seconds and 3.3 GB, and a million tables whose fields
are named by address take up to 10 seconds and 1.4 GB. The most memory that we know of goes to a
function that keeps a sum of 8 indexes in every register, and narrows them all before each of 700,000
places where paths meet. That took 14 seconds and 9 GB before tuning, and no shortcut applies to it.

## The console
It's big-endian, with 32-bit registers r0 to r15. A game is a code file and a data file, each of up to
16 MiB. The data is loaded at 0x10000000, and is all the memory that there is. An instruction is 8
bytes: an opcode, the register numbers A, B and C, and a 32-bit constant K. Below, X is register C, or
K if C is 0xff. A target is K, as an offset in the code. Unused bytes should be 0. They're ignored,
unless one is in place of a register and can't be one, so damage to them isn't noticed.

| Opcode | Assembly | Effect |
|-|-|-|
| 01 | `func A` | Begins a function of A parameters, which arrive in r0 and up. Its other registers start at 0. |
| 02 | `ret X` | Returns X. |
| 03 | `call rA, target` | Calls a function, and puts its result in rA. The caller's other registers are kept. |
| 04 | `jump target` | Jumps within the function. |
| 05 | `move rA, X` | rA = X |
| 06 | `out rA` | Sends rA to the screen. |
| 10 to 17 | `add` `sub` `mul` `band` `bor` `bxor` `shl` `shr` `rA, rB, X` | rA = rB op X, wrapping. Shifts are unsigned, by X's low 5 bits. |
| 20 to 22 | `load8` `load16` `load32` `rA, [rB+K]` | Loads an unsigned number, at any alignment. |
| 30 to 32 | `store8` `store16` `store32` `rA, [rB+K]` | Stores rA's low bytes. |
| 40 to 43 | `beq` `bne` `blt` `bge` `rA, rB, target` | Jumps within the function if the unsigned comparison holds. |

The game starts at the first function, with every register 0, and each function ends with `ret` or
`jump`. The assembler also takes `label:`, `label+4`, `; comments`, and data as `u8`, `u16` or `u32`
with a list of values, or as `zero N`. A label can't be a register or a number, or have + or - in it.
