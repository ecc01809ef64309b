// The rules for labels, written the slow way. They share no code with the machine.

const word_limit = 1 << 32

// The model keeps a plain Set beside each byte.
pub data Byte { value: Int, sources: Set<Int> }

pub fn word_of(value: Int, sources: Set<Int> = Set()) -> List<Byte> {
  List.filled_by(4, lane => Byte { value: (value >> (8 * lane)) & 0xff, sources })
}

pub fn value_of(word: [Byte]) -> Int {
  word[0].value + 0x100 * word[1].value + 0x1_0000 * word[2].value + 0x100_0000 * word[3].value
}

pub fn sources_of(bytes: [Byte]) -> Set<Int> { Set.of(bytes.flat_map(byte => byte.sources.keys())) }

pub fn model_compute(operator: Str, left: List<Byte>, right: List<Byte>) -> List<Byte> {
  a = value_of(left)
  b = value_of(right)
  both = sources_of(left + right)
  match operator {
    "add" => word_of(a + b, both)
    "sub" => word_of(a - b + word_limit, both)
    "mul" => word_of(Int(i128(a) * b % word_limit), both)
    "div" => word_of(a / b, both)
    "rem" => word_of(a % b, both)
    "and" | "or" | "xor" => List.filled_by(4, at => model_bitwise(operator, left[at], right[at]))
    else => model_shift(operator, left, right[0])
  }
}

fn model_bitwise(operator: Str, a: Byte, b: Byte) -> Byte {
  for byte in [a, b] {
    is_deciding =
      (operator == "and" and byte.value == 0) or (operator == "or" and byte.value == 255)
    if is_deciding and byte.sources.is_empty() { return byte }
  }

  value = match operator {
    "and" => a.value & b.value
    "or" => a.value | b.value
    else => a.value ^ b.value
  }

  Byte { value, sources: a.sources.union(b.sources) }
}

// Shifts a list of bits one place at a time. Each bit has the sources of the byte that it was in.
fn model_shift(operator: Str, word: List<Byte>, distance: Byte) -> List<Byte> {
  var bits = List.filled_by(32, at => {
    Byte { value: (word[at / 8].value >> (at % 8)) & 1, sources: word[at / 8].sources }
  })

  for _ in 0..distance.value % 32 {
    filler = if operator == "sar" { bits[31] } else { Byte { value: 0, sources: Set() } }
    bits.insert(if operator == "shl" { 0 } else { 32 }, filler)
    _ = bits.remove(if operator == "shl" { 32 } else { 0 })
  }

  List.filled_by(4, lane => {
    var value = 0
    for at in 0..8 { value += bits[8 * lane + at].value << at }
    Byte { value, sources: sources_of(bits[8 * lane..8 * lane + 8]).union(distance.sources) }
  })
}

pub fn Byte.moved_by(self, index: Byte) -> Byte {
  Byte { value: @value, sources: @sources.union(index.sources) }
}
