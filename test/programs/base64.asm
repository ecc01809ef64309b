; Encodes its input as base64, with padding.
data alphabet "ABCDEFGHIJKLMNOPQRSTUVWXYZabcdefghijklmnopqrstuvwxyz0123456789+/"

group:
  read r0, done   shl r1, r0, 16
  read r0, one    shl r0, r0, 8    or r1, r1, r0
  read r0, two    or r1, r1, r0
  shr r2, r1, 18                   load8 r2, [alphabet + r2]   write r2
  shr r2, r1, 12  and r2, r2, 63   load8 r2, [alphabet + r2]   write r2
  shr r2, r1, 6   and r2, r2, 63   load8 r2, [alphabet + r2]   write r2
  and r2, r1, 63                   load8 r2, [alphabet + r2]   write r2
  jump group

one:
  shr r2, r1, 18                   load8 r2, [alphabet + r2]   write r2
  shr r2, r1, 12  and r2, r2, 63   load8 r2, [alphabet + r2]   write r2
  write '='
  write '='
  halt

two:
  shr r2, r1, 18                   load8 r2, [alphabet + r2]   write r2
  shr r2, r1, 12  and r2, r2, 63   load8 r2, [alphabet + r2]   write r2
  shr r2, r1, 6   and r2, r2, 63   load8 r2, [alphabet + r2]   write r2
  write '='
done:
