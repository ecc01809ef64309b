; Counts each value of a byte, and writes the sum of the counts, lowest byte first.
space counts 1024

next:
  read r0, sum
  shl r0, r0, 2
  load32 r1, [counts + r0]
  add r1, r1, 1
  store32 [counts + r0], r1
  jump next

sum:
  load32 r1, [counts + r2]
  add r3, r3, r1
  add r2, r2, 4
  jump_lt r2, 1024, sum
  write r3
  shr r3, r3, 8   write r3
  shr r3, r3, 8   write r3
  shr r3, r3, 8   write r3
