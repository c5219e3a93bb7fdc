import ./assembler
import ./inference

// Draws the data with a character for each byte. A field is its width and then dashes, a
// conflicting byte is "!", and an untouched one is a dot.
fn picture(source: Str) -> Text {
  game = assembler.assemble(source)
  known = place(inference.infer(machine.decode(game.code), game.data.size), game.data).accesses
  var text = ""
  for at in 0..game.data.size {
    text += match known.verdict(at) {
      :untouched => "."
      :conflicting => "!"
      :agreed => if known.agreed_width(at) is some(width) { "{width}" } else { "-" }
    }
  }

  text
}

test "pointers in the data are followed, even in a circle" {
  source = """
    func 0
      load32 r0, [r15+head]
    again: load16 r1, [r0+4]
      load32 r0, [r0]
      jump again
    head: u32 b
    a: u32 b, 0
    b: u32 a, 0
    """
  expect picture(source) == "4---4---2-..4---2-.."
}

test "a counted array has exactly its elements" {
  source = """
    func 1
      band r0, r0, 3
      mul r0, r0, 3
      load16 r1, [r0+table]
      load8 r1, [r15+table+10]
      ret 0
    table: zero 15
    """
  expect picture(source) == "2-.2-.2-.!!...."
}

test "a helper that's given two parts of a record doesn't invent a third" {
  source = """
    func 0
      load32 r1, [r15+pointer]
      add r0, r1, 2
      call r0, read
      add r0, r1, 8
      call r0, read
      ret 0
    read: func 1
      load16 r0, [r0]
      ret 0
    pointer: u32 record
    record: zero 12
    """
  expect picture(source) == "4---..2-....2-.."
}

test "a pointer that's stored by one route and loaded by another is followed" {
  source = """
    func 0
      move r0, target
      store32 r0, [r15+slot]
      load32 r0, [r15+alias]
      load32 r0, [r0]
      load16 r0, [r0]
      ret 0
    alias: u32 slot
    slot: u32 0
    target: u32 0
    """
  expect picture(source) == "4---4---2-.."
}

test "a number that looks like an address isn't followed" {
  expect picture("func 0\n load32 r0, [r15+a]\n out r0\n ret 0\n a: u32 b\n b: u32 0") == "4---...."
}

test "a field that hangs over the end of the data isn't a field" {
  expect picture("func 0\n load32 r0, [r15+a]\n ret 0\n a: zero 3") == "..."
}
