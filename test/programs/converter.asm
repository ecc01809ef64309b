; Converts lines such as "k,shelf board,1234" from inches to millimeters. It ends by printing a total
; for each first letter, and their sum.
data digits "0123456789"
space reversed 10
space totals 104

line:
  read r5, report                ; The letter.
  write r5
  read r0, report
  write r0
name:
  read r0, report
  write r0
  jump_ne r0, ',', name
  move r1, 0
digit:
  read r0, report
  jump_eq r0, '\n', convert
  sub r0, r0, '0'
  mul r1, r1, 10
  add r1, r1, r0
  jump digit

convert:
  mul r1, r1, 254
  add r1, r1, 5
  div r1, r1, 10
  sub r5, r5, 'a'
  shl r5, r5, 2
  load32 r6, [totals + r5]
  add r6, r6, r1
  store32 [totals + r5], r6
  call r15, print
  jump line

report:
  move r5, 0
  move r7, 0
total:
  load32 r1, [totals + r5]
  add r7, r7, r1
  call r15, print
  add r5, r5, 4
  jump_lt r5, 104, total
  move r1, r7
  call r15, print
  halt

print:                           ; Writes r1 in decimal, and a newline.
  move r3, 0
divide:
  rem r4, r1, 10
  load8 r4, [digits + r4]
  store8 [reversed + r3], r4
  add r3, r3, 1
  div r1, r1, 10
  jump_ne r1, 0, divide
unwind:
  sub r3, r3, 1
  load8 r4, [reversed + r3]
  write r4
  jump_ne r3, 0, unwind
  write '\n'
  return r15
