; Reads lines of digits with commas between, and writes each cell's expected count, which is its
; row's total times its column's, over the grand total. This is for 1,000 lines of 1,000 digits.
space rows 4000  space columns 4000
next: read r0, sums  sub r0, r0, '0'  add r3, r3, r0
  load32 r4, [rows + r1]  add r4, r4, r0  store32 [rows + r1], r4
  load32 r4, [columns + r2]  add r4, r4, r0  store32 [columns + r2], r4
  read r0, sums  add r2, r2, 4  jump_eq r0, ',', next
  move r2, 0  add r1, r1, 4  jump next
sums: move r1, 0
row: move r2, 0
cell: load32 r4, [rows + r1]  load32 r5, [columns + r2]  mul r4, r4, r5  div r4, r4, r3  write r4
  add r2, r2, 4  jump_lt r2, 4000, cell  add r1, r1, 4  jump_lt r1, 4000, row
