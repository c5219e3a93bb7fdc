# Notes

## Open questions
1. Code that reads just `points[i].y` and `points[i + 1].x` after a 2-byte header is the same as code that
   reads two fields with different limits after a 4-byte one. We keep the second reading, so the first can
   still swap 2 bytes after its array. Should such a pair be listed as blurred?
2. A crowded type's bytes are all conflicts, even for a long script of aligned words that only one width
   reads, and no hint settles a cursor. Should there be a hint for that?

## Rules that must always hold
1. A field is swapped only when every known access agrees on its position and width, and then it's
   always swapped.
2. Conflicting or untouched bytes stay as they are, and every one of them is listed.
3. Converting twice with the same layouts restores the original data exactly. The files may not hold
   the same run's output and layouts, where README.md says so.
4. If the only doubts are untouched bytes, the game does on the new machine what it did on the old
   one, given the assumptions below, so long as any hints are true, each fill covers whole fields, and
   no `table[id - 1]` reaches before its table.
5. Time and memory grow nearly linearly, with or without hints, except where README.md says so.
6. Damaged input is refused with a message, and the input files are never overwritten.
7. How the code spells an index or an offset doesn't change which bytes are swapped, so it never gets
   text beside a table swapped, unless a doubt says so, or README.md gives it as a limit.
8. Bytes between the fields that an index reaches, or before its table, stay as they are and are
   listed, unless something else reaches them, or a doubt says that the index is blurred or guessed.
   Where README.md gives a limit, the index counts as reaching all that it's taken to.
9. Whether the code adds a field's offset within its record to a table's constant address or to the
   element's doesn't change the layouts or the swapped bytes, so long as it also indexes the table's start.
10. Reading a pointer in one more way never shortens the table that it points into, if it leads to
    that table's own type, unless it's read by its own address inside that table.
11. A convert that can't write one of its files leaves the earlier output, layouts and report as they were.
12. Moving an index's scaling across a call or a return never swaps other bytes without a doubt that
    says so, unless what's handed on is a constant, or an offset that a recursive call steps.
13. If the hints are true, what a copy moves into a swapped field is swapped alike at its source, unless
    a doubt other than `untouched` says why.
14. No hint gets a field swapped against a known access.
15. The file that `--report` names holds exactly the report that's printed without it, and the summary's
    numbers agree with it.
16. The converted data and the saved layouts are the same with `--report` as without.
17. A crowded type never gets a field swapped that wouldn't be if it were placed in full.

## Other rules
- We assume that a constant within the data's addresses is an address, that arithmetic on addresses
  and indexes doesn't wrap, that a number that's loaded or scrambled and then scaled isn't negative,
  and that a loaded word plus a number is a pointer plus an index.
- An array that neither the code nor a hint limits is guessed, swapped and listed. Its elements count as
  known accesses.
- The accesses of a crowded type count as known at every byte that it might reach.
- A blurred array is swapped and listed too, though its index may skip some of its elements.
- A number that's handed on skips values if it's multiplied, shifted left, stepped by a loop or masked
  so that it leaves gaps, even if a later mask would close them. A choice among constants doesn't, and
  nor does a recursive call's step, or a sum whose gaps another index fills. A value that may be a pointer
  fills none, so `y * 8 + x` skips values if x is a parameter that nothing limits.
- Whatever is worked out from such a number is scaled too, but not what's loaded by it. A function that
  returns what it's given hands it back only to the calls that gave it.
- An index that's handed on scaled is blurred if the function that uses it limits it, and otherwise
  it's guessed. As with any blurred index, if the pointer is passed on first, that instruction is listed.
- Two indexes are blurred when they're added if they're worked out from different registers that one
  loop changes from pass to pass. Any write is taken to do that, except for a mask in place. A pointer
  that steps counts as an index. Nested loops that share a head are one loop, and an index that's made
  from several loops' counts belongs to the innermost.
- A field that's accessed in one record of a type counts as accessed in all of them, and every element
  up to an array's limit counts, even if a comparison skips it.
- Every function is analyzed, and both sides of every branch, whether or not the game can get there.
- A mask or a comparison that limits an index gives the array's length. The masks 0xff and 0xffff
  don't, and nor does a limit that's beyond the data. The comparison may come before or after the
  index is scaled. A mask that can't change an index leaves it with the limit and the stride that it had.
- A limit counts as within the data if its last element starts there, or just at its end. A record's
  array is printed with `[?]` if its limit is beyond the data wherever the record lies.
- Indexes nest with the widest stride outermost, in whatever order they're added. Those that are added
  together first and leave no gaps make one flat array, if both are limited or their strides are equal.
- A constant that's added to an index moves the array's start, so `table[i + 1]` skips the first element.
  One that's added after both the address and the index is a field's offset. The report differs, but
  the bytes that a limited index reaches don't, apart from README.md's limits on reading ahead.
- A load's offset doesn't show a record's header, so an array's elements are printed from whole strides.
  Its records are taken to start at the lowest offset that's indexed. If an element would then hold the
  start of the next record, with a lower limit than the rest, that part is an array of its own.
- A comparison of two indexes gives their difference its sign, before or after the subtraction, so
  `table[a - b]` skips the first element if the game reads only when `a > b`. It doesn't if the difference
  has no upper limit, leaves gaps, or is made by neither a `sub` nor a `mul` by a negative constant.
- A difference reaches before its table if it may be negative, counting the constants that are added with
  it or after it. So `table[a - b + 3]` doesn't, if b is at most 3.
- A negative offset in a load or a store counts as a `sub` just before it.
- A guessed array ends before an address that the code or a followed pointer names, unless that's one
  of its own elements with the same type. It also ends with the element that it's inside, and before
  an element that would hold a stray pointer. It makes no difference when the type is found out.
- One that's walked backward takes in the element at such an address, and ends there. It never passes
  an address that the code names.
- A guessed array doesn't end at its own record's later fields, so those conflict if their widths differ.
- Copying data in pieces of another width, as a byte-by-byte copy does, is a conflict like any other,
  unless a hint names the routine.
- A word that the code never follows isn't treated as a pointer, even if it looks like one.
- A table's guessed line names an instruction that indexes its start, even if only a field's index is
  unlimited.
- Only data is converted, and not code. Pointers keep their values.
- An output may be a device but not a named pipe, and may not be an input or another output. That goes
  for the report's file too. The report or its summary always goes to standard output, so it follows the
  data there after `--out /dev/stdout`.
- If the disk fails after a file has been replaced, its earlier contents are put back. If that fails
  too, a second message says so. What went to a device can't be taken back, and a crash or Ctrl-C may
  leave new layouts beside the earlier output, or the earlier report beside either.
- A report that goes to a device is sent before the other files are saved, so it's there even if they
  then fail.
- Saved layouts hold the data's size but no checksum, so that they apply to edited data too.
- A hint may be repeated. The first mistake in the file is the one that's named, and of two hints that
  differ that's the later. `0 times` is a count of 0, and the address just past the data is outside it.
- A conflict names each hint that gives one of its fields, even if an instruction has the same width,
  but not one that only repeats an earlier hint. A hint whose own fields overlap is a conflict.
- Hinted fields are carried like any other access. A hinted u32 isn't followed as a pointer.
- A count is a limit like the code's own, so its last element may start just at the end of the data. It's
  used if any array fits it. A use that the code limits keeps its own length, and a record's array is
  still printed with `[?]`.
- A pointer that steps by way of memory or a call ends with the hinted array that it's found in.
- An address that's given to a hinted function or store is still named by the code, so it ends a guess.
- A pointer that only a copy uses is followed, guessed, and listed as stray or blurred like any other,
  but is printed as a u32, and an array that only a copy uses isn't printed. A copy whose bytes leave
  the data is listed as outside.
- A copy's pointer is untraced too if it's handed in as a number, and leads nowhere that's known. If it
  also leads somewhere known, accesses are carried there, and only the number is listed, as untraced.
- A forward guess at a table that's copied takes in only elements whose copied bytes all fit before the
  next object, the end of the data or the end of the element that it's inside, even if they span several
  elements. It always has its first element, and ends before one whose carried pointer would be stray.
- A conflict names a carried access's instruction only if none makes a like access there directly.
- A word that's followed at a copy's destination points to the same type as the word at its source. One
  that's followed only at the source stays a number at the destination.
