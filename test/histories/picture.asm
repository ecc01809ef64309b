; Undoes PNG's Average filter on rows of 1,920 RGB pixels, and writes only the last byte.
space row 5763
next: read r0, end  load8 r2, [r1]  load8 r3, [r1 + 3]  add r2, r2, r3  shr r2, r2, 1
  add r2, r2, r0  store8 [r1 + 3], r2  add r1, r1, 1  jump_lt r1, 5760, next
  move r1, 0  jump next
end: write r2
