; Converts lines such as "hinge,3" from inches to millimeters. It has a bug, which the demo finds.
data digits "0123456789"
space reversed 10

line:
  move r1, 0                     ; The length.
  move r2, 0                     ; Whether the comma has been passed.
next:
  read r0, done
  jump_eq r0, '\n', convert
  jump_ne r2, 0, digit
  write r0
  jump_ne r0, ',', digit
  move r2, 1
digit:
  sub r0, r0, '0'
  jump_gt r0, 9, next
  mul r1, r1, 10
  add r1, r1, r0
  jump next

convert:
  mul r1, r1, 254
  add r1, r1, 5
  div r1, r1, 10
  call r15, print
  write '\n'
  jump line

print:                           ; Writes r1 in decimal.
  move r3, 0
divide:
  rem r4, r1, 10
  load8 r4, [digits + r4]
  store8 [reversed + r3], r4
  add r3, r3, 1
  div r1, r1, 10
  jump_ne r1, 0, divide
unwind:
  sub r3, r3, 1
  load8 r4, [reversed + r3]
  write r4
  jump_ne r3, 0, unwind
  return r15

done:
