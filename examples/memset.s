; A game that clears its player with memset, which writes one byte at a time.

main: func 0
  move r0, player
  move r2, 6
  call r0, memset
  load32 r1, [r15+player]    ; gold
  load16 r1, [r15+player+4]  ; health
  ret 0

memset: func 3               ; code 0x38
next_byte:
  add r4, r0, r3
  store8 r1, [r4]            ; code 0x48
  add r3, r3, 1
  blt r3, r2, next_byte
  ret r0

player:
  u32 500
  u16 30
