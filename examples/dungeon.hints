count 0x10000040 4                ; The tune has four notes, with its final 0.
0x10000036 u16, 2 times, every 8  ; Each item has a price that this game never reads.
