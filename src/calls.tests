// Games that make an index in one function, and limit and use it in another.
import ./assembler
import ./helpers { compared }

test "an index that's scaled in one function and limited in another is listed" {
  game = assembler.assemble("""
    func 0
      load8 r0, [r15+id]
      mul r0, r0, 8
      call r1, relay
      out r1
      load8 r0, [r15+id]
      call r0, times4
      move r1, 16
      bge r0, r1, plain
      shl r0, r0, 1
      load16 r1, [r0+spells]
      out r1
    plain:
      load8 r0, [r15+id]
      call r1, note
      out r1
      ret 0
    relay: func 1
      call r0, price
      ret r0
    price: func 1
      band r0, r0, 30
      load16 r0, [r0+items]
      ret r0
    times4: func 1
      mul r0, r0, 4
      ret r0
    note: func 1
      band r0, r0, 3
      shl r0, r0, 1
      load16 r0, [r0+notes]
      ret r0
    items: zero 32
    spells: zero 32
    notes: u16 440, 494, 523, 587
    id: u8 2
    """)
  expect compared(game.code, game.data).report() == """
    globals
      0x10000000  u16[16], stride 2
      0x10000020  u16[16], stride 2
      0x10000040  u16[4], stride 2
      0x10000048  u8

    doubts
      blurred    code 0x50 may skip some of the elements that it's taken to reach
      blurred    code 0xa8 may skip some of the elements that it's taken to reach

    36 fields to swap, 72 of 73 bytes

    """
}
