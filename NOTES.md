# Notes

## Rules that must always hold
1. A field is swapped only when every known access agrees on its position and width, and then it's
   always swapped. No hint gets one swapped against a known access.
2. Conflicting or untouched bytes stay as they are, and every one of them is listed.
3. Converting twice with the same layouts restores the original data exactly.
4. If the only doubts are untouched bytes, the game does on the new machine what it did on the old
   one, given the assumptions below, so long as any hints are true, each fill covers whole fields, and
   no `table[id - 1]` reaches before its table.
5. Time and memory grow nearly linearly, with or without hints, except where README.md says so.
6. Damaged input is refused with a message, and the input files are never overwritten.
7. How the code spells an index or an offset, even across a call or a return, doesn't change which bytes
   are swapped, unless a doubt says so or README.md gives it as a limit. So the bytes that an index skips,
   and those beside its table, stay as they are and are listed, unless something else reaches them. Adding
   a field's offset to the table's constant address, and not to the element's, doesn't change the layouts
   either, so long as the code also indexes the table's start.
8. Reading a pointer in one more way never shortens the table that it points into, if it leads to
   that table's own type, unless it's read by its own address inside that table.
9. A convert that can't write one of its files leaves the earlier output, layouts and report as they were.
10. If the hints are true, what a copy moves into a swapped field is swapped alike at its source, unless
    a doubt other than `untouched` says why.
11. `--report` changes only where the report goes. Its file holds exactly what's printed without it, the
    summary's numbers agree with that, and the converted data and the saved layouts are the same.
12. A crowded type never gets a field swapped that wouldn't be if it were placed in full.

## Other rules
### Accesses
- We assume that a constant within the data's addresses is an address, that arithmetic on addresses
  and indexes doesn't wrap, that a number that's loaded or scrambled and then scaled isn't negative,
  and that a loaded word plus a number is a pointer plus an index.
- Every function is analyzed, and both sides of every branch, whether or not the game can get there.
- A field that's accessed in one record of a type counts as accessed in all of them. So does every element
  that an array is taken to have, even if a comparison skips it, or the array is guessed or blurred.
- A word that the code never follows isn't treated as a pointer, even if it looks like one.
- Only data is converted, and not code. Pointers keep their values.

### Indexes
- A mask or a comparison that limits an index gives the array's length. The masks 0xff and 0xffff
  don't, and nor does a limit that's beyond the data. The comparison may come before or after the
  index is scaled. A mask that can't change an index leaves it with the limit and the stride that it had.
- A limit, or a hint's count, is within the data if its last element starts there, or just at its end. A
  record's array is printed with `[?]` if its limit is beyond the data wherever the record lies.
- Indexes nest with the widest stride outermost, in whatever order they're added. Those that are added
  together first and leave no gaps make one flat array, if both are limited or their strides are equal.
- A constant that's added to an index moves the array's start, so `table[i + 1]` skips the first element.
  One that's added after both the address and the index is a field's offset, so the report differs. A
  negative offset in a load or a store counts as a `sub` just before it.
- A load's offset doesn't show a record's header, so an array's elements are printed from whole strides.
  If an element would then hold the start of the next record, with a lower limit than the rest, that part
  is an array of its own.
- A comparison of two indexes gives their difference its sign, before or after the subtraction, so
  `table[a - b]` skips the first element if the game reads only when `a > b`. It doesn't if the difference
  has no upper limit, leaves gaps, or is made by neither a `sub` nor a `mul` by a negative constant.
- A difference reaches before its table if it may be negative, counting the constants that are added with
  it or after it. So `table[a - b + 3]` doesn't, if b is at most 3.
- A number that's handed on skips values if it's multiplied, shifted left, stepped by a loop or masked
  so that it leaves gaps, even if a later mask would close them. A choice among constants doesn't, and
  nor does a sum whose gaps another index fills. A value that may be a pointer fills none, so `y * 8 + x`
  skips values if x is a parameter that nothing limits.
- Whatever is worked out from such a number is scaled too, but not what's loaded by it. A function that
  returns what it's given hands it back only to the calls that gave it.
- One loop changes two indexes if they're worked out from different registers that it changes from pass to
  pass. Any write is taken to do that, except for a mask in place. An index that's made from several
  loops' counts belongs to the innermost.
- If a pointer with a blurred index is passed on before it's used, that instruction is the one that's listed.

### Guesses
- A guessed array ends before an address that the code or a followed pointer names, unless that's one
  of its own elements with the same type. It also ends with the element that it's inside, and before
  an element that would hold a stray pointer. It makes no difference when the type is found out.
- One that's walked backward takes in the element at such an address, and ends there. It never passes
  an address that the code names.
- A guessed array doesn't end at its own record's later fields, so those conflict if their widths differ.
- A table's guessed line names an instruction that indexes its start, even if only a field's index is
  unlimited.

### Hints
- Copying data in pieces of another width, as a byte-by-byte copy does, is a conflict like any other,
  unless a hint names the routine.
- A hint may be repeated. The first mistake in the file is the one that's named, and of two hints that
  differ that's the later. `0 times` is a count of 0, and the address just past the data is outside it.
- A conflict names each hint that gives one of its fields, even if an instruction has the same width,
  but not one that only repeats an earlier hint. A hint whose own fields overlap is a conflict.
- Hinted fields are carried like any other access. A hinted u32 isn't followed as a pointer.
- A count is used if any array fits it. A use that the code limits keeps its own length, and a record's
  array is still printed with `[?]`.
- A pointer that steps by way of memory or a call ends with the hinted array that it's found in.
- An address that's given to a hinted function or store is still named by the code, so it ends a guess.
- A pointer that only a copy uses is followed, guessed, and listed as stray or blurred like any other,
  but is printed as a u32, and an array that only a copy uses isn't printed. A copy whose bytes leave
  the data is listed as outside.
- A copy's pointer is untraced too if it's handed in as a number, and leads nowhere that's known. If it
  also leads somewhere known, accesses are carried there, and only the number is listed, as untraced.
- A forward guess at a table that's copied takes in only elements whose copied bytes all fit before the
  next object, the end of the data or the end of the element that it's inside, even if they span several
  elements. It always has its first element, and ends before one whose carried pointer would be stray.
- A conflict names a carried access's instruction only if none makes a like access there directly.
- A word that's followed at a copy's destination points to the same type as the word at its source. One
  that's followed only at the source stays a number at the destination.

### Files
- An output may be a device but not a named pipe, and may not be an input or another output. That goes
  for the report's file too. The report or its summary always goes to standard output, so it follows the
  data there after `--out /dev/stdout`.
- If the disk fails after a file has been replaced, its earlier contents are put back. If that fails
  too, a second message says so. What went to a device can't be taken back, and a crash or Ctrl-C may
  leave new layouts beside the earlier output, or the earlier report beside either.
- A report that goes to a device is sent before the other files are saved, so it's there even if they
  then fail.
