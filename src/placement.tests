import ./helpers { with_placement }

// Draws the data with a character for each byte. A field is its width and then dashes, a
// conflicting byte is "!", and an untouched one is a dot.
fn picture(source: Str) -> Text {
  known = with_placement(source, found => found.accesses)
  var text = ""
  for at in 0..known.size {
    text += match known.verdict(at) {
      :untouched => "."
      :conflicting => "!"
      :agreed => if known.agreed_width(at) is some(width) { "{width}" } else { "-" }
    }
  }

  text
}

test "pointers in the data are followed, even in a circle" {
  source = """
    func 0
      load32 r0, [r15+head]
    again: load16 r1, [r0+4]
      load32 r0, [r0]
      jump again
    head: u32 b
    a: u32 b, 0
    b: u32 a, 0
    """
  expect picture(source) == "4---4---2-..4---2-.."
}

test "a counted array has exactly its elements" {
  source = """
    func 1
      band r0, r0, 3
      mul r0, r0, 3
      load16 r1, [r0+table]
      load8 r1, [r15+table+10]
      ret 0
    table: zero 15
    """
  expect picture(source) == "2-.2-.2-.!!...."
}

test "inner arrays that overlap reach just the sums of their indexes" {
  source = """
    func 2
      band r0, r0, 3
      band r1, r1, 3
      mul r0, r0, 6
      mul r1, r1, 4
      add r0, r0, r1
      load16 r0, [r0+table]
      ret 0
    table: zero 34
    """
  expect picture(source) == "2-..{"2-".repeat(12)}..2-.."
}

test "a helper that's given two parts of a record doesn't invent a third" {
  source = """
    func 0
      load32 r1, [r15+pointer]
      add r0, r1, 2
      call r0, read
      add r0, r1, 8
      call r0, read
      ret 0
    read: func 1
      load16 r0, [r0]
      ret 0
    pointer: u32 record
    record: zero 12
    """
  expect picture(source) == "4---..2-....2-.."
}

test "a pointer that's stored by one route and loaded by another is followed" {
  source = """
    func 0
      move r0, target
      store32 r0, [r15+slot]
      load32 r0, [r15+alias]
      load32 r0, [r0]
      load16 r0, [r0]
      ret 0
    alias: u32 slot
    slot: u32 0
    target: u32 0
    """
  expect picture(source) == "4---4---2-.."
}

test "a number that looks like an address isn't followed" {
  expect picture("func 0\n load32 r0, [r15+a]\n out r0\n ret 0\n a: u32 b\n b: u32 0") == "4---...."
}

test "a field that hangs over the end of the data isn't a field" {
  expect picture("func 0\n load32 r0, [r15+a]\n ret 0\n a: zero 3") == "..."
}

test "an array with no bound runs up to the next object" {
  source = """
    func 1
      mul r0, r0, 6
      load16 r1, [r0+table+2]
      load32 r1, [r15+after]
      ret 0
    table: zero 18
    after: zero 8
    """
  expect picture(source) == "..2-....2-....2-..4---...."
}

test "two views of one unbounded array conflict all along it" {
  source = """
    func 1
      shl r0, r0, 2
      load32 r1, [r0+table]
      load16 r1, [r0+table]
      ret 0
    table: zero 12
    """
  expect picture(source) == "!!!!!!!!!!!!"
}

test "a plain array stops at an object that only a later table leads to" {
  source = """
    func 1
      shl r1, r0, 1
      load16 r1, [r1+samples]
      shl r1, r0, 2
      load32 r1, [r1+table]
      load8 r1, [r1]
      ret 0
    samples: zero 4
    b: zero 2
    table: u32 0, a, b
    a: zero 4
    """
  expect picture(source) == "2-2-1.4---4---4---1..."
}

test "a table of pointers ends before a word that can't be one" {
  source = """
    func 1
      shl r1, r0, 2
      load32 r1, [r1+table]
      load8 r1, [r1]
      ret 0
    table: u32 0, 0, 77
    """
  expect picture(source) == "4---4---...."
}

test "an inner array ends with the outer one's element" {
  source = """
    func 2
      mul r0, r0, 10
      add r0, r0, table
      load32 r2, [r0]
      shl r1, r1, 1
      add r0, r0, r1
      load16 r2, [r0+4]
      ret 0
    table: zero 20
    """
  expect picture(source) == "4---2-2-2-4---2-2-2-"
}

test "a cursor that's kept in memory makes an array" {
  source = """
    func 0
      load32 r0, [r15+cursor]
      load16 r1, [r0]
      add r0, r0, 3
      store32 r0, [r15+cursor]
      ret 0
    items: zero 9
    cursor: u32 items
    """
  expect picture(source) == "2-.2-.2-.4---"
}

test "a pointer that steps backward stops at the array's start" {
  source = """
    func 0
      move r0, end
      move r1, start
    again: load16 r2, [r0-2]
      sub r0, r0, 2
      beq r0, r1, done
      jump again
    done: ret 0
      zero 4
    start: zero 6
    end: zero 4
    """
  expect picture(source) == "....2-2-2-...."
}

test "a pointer to an element doesn't end its array" {
  source = """
    func 1
      shl r0, r0, 2
      add r0, r0, table
      store32 r0, [r15+current]
      load32 r0, [r15+current]
      load16 r0, [r0]
      ret 0
    current: u32 table+4
    table: zero 12
    """
  expect picture(source) == "4---2-..2-..2-.."
}

// Two tables of four pointers, each to a record of the other.
fn sealed_tables(first_table: Str, after: Str = "") -> Int {
  source = """
    func 1
      shl r0, r0, 2
      add r1, r0, a
      add r0, r0, b
      store32 r0, [r1]
      store32 r1, [r0]
      {after}
      ret 0
    a: u32 {first_table}
    b: u32 a+12, 0, a, a+4
    """
  _ = helpers.check_data_and_report(source.replace(": ", ":\n"))
  with_placement(source, found => found.sealed.size)
}

test "tables are sealed only if all that they lead to is, and nothing else lies on them" {
  expect sealed_tables("b, b+4, 0, b+12") == 2
  expect sealed_tables("b, b+4, 0, b+16") == 0
  expect sealed_tables("b, b+4, 0, b+12", "load32 r0, [r15+a]") == 0
}
