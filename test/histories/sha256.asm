; SHA-256 of an input that's already padded. The eight working words are in r8 to r15.
space w 256
data h
  0x67, 0xe6, 0x09, 0x6a, 0x85, 0xae, 0x67, 0xbb, 0x72, 0xf3, 0x6e, 0x3c, 0x3a, 0xf5, 0x4f, 0xa5,
  0x7f, 0x52, 0x0e, 0x51, 0x8c, 0x68, 0x05, 0x9b, 0xab, 0xd9, 0x83, 0x1f, 0x19, 0xcd, 0xe0, 0x5b
data k
  0x98, 0x2f, 0x8a, 0x42, 0x91, 0x44, 0x37, 0x71, 0xcf, 0xfb, 0xc0, 0xb5, 0xa5, 0xdb, 0xb5, 0xe9,
  0x5b, 0xc2, 0x56, 0x39, 0xf1, 0x11, 0xf1, 0x59, 0xa4, 0x82, 0x3f, 0x92, 0xd5, 0x5e, 0x1c, 0xab,
  0x98, 0xaa, 0x07, 0xd8, 0x01, 0x5b, 0x83, 0x12, 0xbe, 0x85, 0x31, 0x24, 0xc3, 0x7d, 0x0c, 0x55,
  0x74, 0x5d, 0xbe, 0x72, 0xfe, 0xb1, 0xde, 0x80, 0xa7, 0x06, 0xdc, 0x9b, 0x74, 0xf1, 0x9b, 0xc1,
  0xc1, 0x69, 0x9b, 0xe4, 0x86, 0x47, 0xbe, 0xef, 0xc6, 0x9d, 0xc1, 0x0f, 0xcc, 0xa1, 0x0c, 0x24,
  0x6f, 0x2c, 0xe9, 0x2d, 0xaa, 0x84, 0x74, 0x4a, 0xdc, 0xa9, 0xb0, 0x5c, 0xda, 0x88, 0xf9, 0x76,
  0x52, 0x51, 0x3e, 0x98, 0x6d, 0xc6, 0x31, 0xa8, 0xc8, 0x27, 0x03, 0xb0, 0xc7, 0x7f, 0x59, 0xbf,
  0xf3, 0x0b, 0xe0, 0xc6, 0x47, 0x91, 0xa7, 0xd5, 0x51, 0x63, 0xca, 0x06, 0x67, 0x29, 0x29, 0x14,
  0x85, 0x0a, 0xb7, 0x27, 0x38, 0x21, 0x1b, 0x2e, 0xfc, 0x6d, 0x2c, 0x4d, 0x13, 0x0d, 0x38, 0x53,
  0x54, 0x73, 0x0a, 0x65, 0xbb, 0x0a, 0x6a, 0x76, 0x2e, 0xc9, 0xc2, 0x81, 0x85, 0x2c, 0x72, 0x92,
  0xa1, 0xe8, 0xbf, 0xa2, 0x4b, 0x66, 0x1a, 0xa8, 0x70, 0x8b, 0x4b, 0xc2, 0xa3, 0x51, 0x6c, 0xc7,
  0x19, 0xe8, 0x92, 0xd1, 0x24, 0x06, 0x99, 0xd6, 0x85, 0x35, 0x0e, 0xf4, 0x70, 0xa0, 0x6a, 0x10,
  0x16, 0xc1, 0xa4, 0x19, 0x08, 0x6c, 0x37, 0x1e, 0x4c, 0x77, 0x48, 0x27, 0xb5, 0xbc, 0xb0, 0x34,
  0xb3, 0x0c, 0x1c, 0x39, 0x4a, 0xaa, 0xd8, 0x4e, 0x4f, 0xca, 0x9c, 0x5b, 0xf3, 0x6f, 0x2e, 0x68,
  0xee, 0x82, 0x8f, 0x74, 0x6f, 0x63, 0xa5, 0x78, 0x14, 0x78, 0xc8, 0x84, 0x08, 0x02, 0xc7, 0x8c,
  0xfa, 0xff, 0xbe, 0x90, 0xeb, 0x6c, 0x50, 0xa4, 0xf7, 0xa3, 0xf9, 0xbe, 0xf2, 0x78, 0x71, 0xc6

next:
  move r1, 0
fill:  ; The words are big-endian.
  read r0, end   xor r2, r1, 3   store8 [w + r2], r0   add r1, r1, 1   jump_lt r1, 64, fill

grow:
  load32 r2, [w + r1 - 64]   load32 r6, [w + r1 - 60]
  shr r3, r6, 7   shl r4, r6, 25   or r3, r3, r4
  shr r5, r6, 18   shl r4, r6, 14   or r5, r5, r4   xor r3, r3, r5
  shr r5, r6, 3   xor r3, r3, r5
  add r2, r2, r3   load32 r3, [w + r1 - 28]   add r2, r2, r3   load32 r6, [w + r1 - 8]
  shr r3, r6, 17   shl r4, r6, 15   or r3, r3, r4
  shr r5, r6, 19   shl r4, r6, 13   or r5, r5, r4   xor r3, r3, r5
  shr r5, r6, 10   xor r3, r3, r5
  add r2, r2, r3   store32 [w + r1], r2   add r1, r1, 4   jump_lt r1, 256, grow

  load32 r8, [h]   load32 r9, [h + 4]   load32 r10, [h + 8]   load32 r11, [h + 12]
  load32 r12, [h + 16]   load32 r13, [h + 20]   load32 r14, [h + 24]   load32 r15, [h + 28]
  move r1, 0
round:
  shr r3, r12, 6   shl r4, r12, 26   or r3, r3, r4
  shr r5, r12, 11   shl r4, r12, 21   or r5, r5, r4   xor r3, r3, r5
  shr r5, r12, 25   shl r4, r12, 7   or r5, r5, r4   xor r3, r3, r5
  add r2, r15, r3
  and r3, r12, r13   xor r4, r12, -1   and r4, r4, r14   xor r3, r3, r4   add r2, r2, r3
  load32 r3, [k + r1]   add r2, r2, r3   load32 r3, [w + r1]   add r2, r2, r3
  shr r3, r8, 2   shl r4, r8, 30   or r3, r3, r4
  shr r5, r8, 13   shl r4, r8, 19   or r5, r5, r4   xor r3, r3, r5
  shr r5, r8, 22   shl r4, r8, 10   or r5, r5, r4   xor r3, r3, r5
  and r4, r8, r9   and r5, r8, r10   xor r4, r4, r5   and r5, r9, r10   xor r4, r4, r5
  add r3, r3, r4
  move r15, r14   move r14, r13   move r13, r12   add r12, r11, r2
  move r11, r10   move r10, r9   move r9, r8   add r8, r2, r3
  add r1, r1, 4   jump_lt r1, 256, round

  load32 r2, [h + 0]   add r2, r2, r8   store32 [h + 0], r2
  load32 r2, [h + 4]   add r2, r2, r9   store32 [h + 4], r2
  load32 r2, [h + 8]   add r2, r2, r10   store32 [h + 8], r2
  load32 r2, [h + 12]   add r2, r2, r11   store32 [h + 12], r2
  load32 r2, [h + 16]   add r2, r2, r12   store32 [h + 16], r2
  load32 r2, [h + 20]   add r2, r2, r13   store32 [h + 20], r2
  load32 r2, [h + 24]   add r2, r2, r14   store32 [h + 24], r2
  load32 r2, [h + 28]   add r2, r2, r15   store32 [h + 28], r2
  jump next

end:
  move r1, 0
show:
  xor r2, r1, 3   load8 r0, [h + r2]   write r0   add r1, r1, 1   jump_lt r1, 32, show
