; A small game, with a table of monsters, a boss, a list of items and a tune.

main: func 0
  move r4, 0
  move r5, 3
next_monster:
  mul r0, r4, 12
  add r0, r0, monsters
  call r0, show_monster
  add r4, r4, 1
  blt r4, r5, next_monster
  move r0, boss
  call r0, show_monster

  move r0, tune
next_note:                   ; The tune ends at a 0, so the code never gives its length.
  load16 r1, [r0]
  out r1
  add r0, r0, 2
  bne r1, r15, next_note

  move r0, color             ; The color is read both as a word and as a byte.
  load32 r1, [r0]
  load8 r2, [r0+3]
  ret 0

show_monster: func 1
  load32 r1, [r0]            ; gold
  out r1
  load16 r1, [r0+4]          ; health
  out r1
  load8 r1, [r0+6]           ; level
  out r1
  load32 r0, [r0+8]          ; items
next_item:
  beq r0, r15, done
  load16 r1, [r0+4]          ; power
  out r1
  load32 r0, [r0]
  jump next_item
done:
  ret 0

monsters:
  u32 10
  u16 30
  u8 1, 0
  u32 0

  u32 250
  u16 80
  u8 4, 0
  u32 dagger

  u32 900
  u16 200
  u8 9, 0
  u32 sword
boss:
  u32 100000
  u16 5000
  u8 50, 0
  u32 sword
sword:
  u32 dagger
  u16 40, 0
dagger:
  u32 0
  u16 7, 0
tune:
  u16 440, 494, 523, 0
color:
  u32 0x11223344
