; SHA-256 cut down to the way that its labels flow: a schedule in memory, and eight working words.
space w 256
next: move r1, 0
fill: read r0, end  store8 [r1], r0  add r1, r1, 1  jump_lt r1, 64, fill
grow: load32 r2, [r1 - 60]  load32 r3, [r1 - 8]  add r2, r2, r3  load32 r3, [r1 - 64]
  add r2, r2, r3  store32 [r1], r2  add r1, r1, 4  jump_lt r1, 256, grow
move r1, 0
round: load32 r2, [r1]  add r2, r2, r15  add r2, r2, r12  add r3, r8, r9
  move r15, r14  move r14, r13  move r13, r12  add r12, r11, r2  move r11, r10
  move r10, r9  move r9, r8  add r8, r2, r3  add r1, r1, 4  jump_lt r1, 256, round
jump next
end: write r8
