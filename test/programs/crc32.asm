; Builds the table for CRC-32, and writes its input's checksum, lowest byte first.
space table 1024

entry:
  shr r0, r2, 2
  move r3, 8
bit:
  and r4, r0, 1
  shr r0, r0, 1
  jump_eq r4, 0, even
  xor r0, r0, 0xedb88320
even:
  sub r3, r3, 1
  jump_ne r3, 0, bit
  store32 [table + r2], r0
  add r2, r2, 4
  jump_lt r2, 1024, entry

  move r1, -1
next:
  read r0, done
  xor r0, r0, r1
  and r0, r0, 255
  shl r0, r0, 2
  load32 r0, [table + r0]
  shr r1, r1, 8
  xor r1, r1, r0
  jump next

done:
  xor r1, r1, -1   write r1
  shr r1, r1, 8    write r1
  shr r1, r1, 8    write r1
  shr r1, r1, 8    write r1
