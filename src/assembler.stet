// Turns assembly text into a Program. README.md describes the language.

import scan { ParseError, Scanner }
import ./program { Instruction, Opcode, Program, Register, Segment, spare_zero }

const word_chars = ascii_set_where(c => c is 'a'..='z' | 'A'..='Z' | '0'..='9' | '_')
const line_ends = ascii_set("\r\n")
const comments = scan.Comments { line: ";" }

// A use of a label, which may be defined further down.
type Jump { label: Text, offset: Size, instruction: Size }

type Assembler {
  input: Scanner,
  code: List<Instruction> = [],
  offsets: List<Size> = [],  // Where each instruction is in the text.
  listing: Text = "",
  labels: Map<Text, Size> = Map(),
  jumps: List<Jump> = [],
  addresses: Map<Text, u32> = Map(),
  segments: List<Segment> = [],
  memory_size: u32 = 0,
}

pub fn assemble(source: Str) -> Program fails ParseError {
  claim if succeeds { spare_zero(result.code) }

  text = without_bare_returns(source)
  var assembler = Assembler { input: scan.new(text, comments) }
  while assembler.input.skip_to_token() is not none { assembler.statement() }

  assembler.emit(Instruction { opcode: :halt }, text.size)
  assembler.resolve_jumps()

  lines = scan.LineIndex.new(text)
  Program {
    code: assembler.code,
    lines: assembler.offsets.map(at => lines.line_at(at)),
    listing: assembler.listing + "halt",
    segments: assembler.segments,
    declared_bytes: assembler.memory_size,
  }
}

// The scanner only ends a line at an LF, so this puts one in place of each CR that has none after
// it. Every offset stays as it was.
fn without_bare_returns(source: Str) -> Text {
  source.split_text("\r\n").map(part => part.replace("\r", "\n")).join("\r\n")
}

fn Assembler.statement(edit self) fails ParseError {
  claim if spare_zero(old @code) { spare_zero(@code) }

  at = @next_offset()
  word = @name("an instruction or a label")
  if @input.eat(":") {
    if @labels.has(word) {
      fail @input.error_at(at, "the label {word} is already defined")
    }

    @labels[word] = @code.size
  } else if word == "data" {
    @declare_data()
  } else if word == "space" {
    @declare_space()
  } else {
    opcode = Opcode.all.first_where(each_opcode => each_opcode.mnemonic == word)
      else fail @input.error_at(at, "there's no instruction called {word}")

    @emit(simplified(@operands(opcode)), at)
    written = @input.text_since(at)
    if has_break(written) { @listing.add(joined(written)) } else { @listing.add(written) }
    @listing.push('\n')
  }
}

// Puts an instruction on one line, with a space in place of each break and its comment.
fn joined(instruction: Str) -> Text {
  var input = scan.new(instruction, comments), line = ""
  while not input.is_at_end() {
    start = input.offset()
    _ = input.skip_to_token()
    gap = input.text_since(start)
    line.add(if has_break(gap) { " " } else { gap })

    // A semicolon between quotes doesn't start a comment.
    at = input.offset()
    if input.next() == '\'' {
      _ = input.eat("\\'")
      _ = input.eat_until('\'')
      _ = input.next()
    }

    line.add(input.text_since(at))
  }

  line
}

fn has_break(text: Str) -> Bool { text.find_in(line_ends) is not none }

// `xor r1, r1, r1` and `sub r1, r1, r1` are common ways to write the constant 0.
fn simplified(instruction: Instruction) -> Instruction {
  if instruction.opcode is :bit_xor | :sub and instruction.base == instruction.source {
    return Instruction { opcode: :move, target: instruction.target }
  }

  instruction
}

fn Assembler.declare_data(edit self) fails ParseError {
  @name_next_address()
  at = @next_offset()
  var bytes = @data_item()
  while @input.eat_token(",") { bytes.append(@data_item()) }
  address = @memory_size
  @reserve(bytes.size, at)
  @segments.push(Segment { address, bytes })
}

fn Assembler.data_item(edit self) -> List<u8> fails ParseError {
  at = @next_offset()
  if @input.eat("\"") { return @quoted('"') }
  byte = u8.of(@constant()) else fail @input.error_at(at, "expected a byte, from 0 to 255")
  [byte]
}

fn Assembler.declare_space(edit self) fails ParseError {
  @name_next_address()
  at = @next_offset()
  size = @constant()
  @reserve(size, at)
}

fn Assembler.name_next_address(edit self) fails ParseError {
  at = @next_offset()
  name = @name("a name")
  if @addresses.has(name) { fail @input.error_at(at, "{name} is already declared") }
  @addresses[name] = @memory_size
}

fn Assembler.reserve(edit self, size: Size, at: Size) fails ParseError {
  @memory_size = u32.of(size + @memory_size)
    else fail @input.error_at(at, "the memory's size doesn't fit in 32 bits")
}

fn Assembler.emit(edit self, instruction: Instruction, at: Size) fails ParseError {
  if @code.size >= u32.max_value() { fail @input.error_at(at, "the code doesn't fit in 32 bits") }
  @code.push(instruction)
  @offsets.push(at)
}

fn Assembler.resolve_jumps(edit self) fails ParseError {
  claim if spare_zero(old @code) { spare_zero(@code) }

  for jump in @jumps {
    place = @labels.get(jump.label)
      else fail @input.error_at(jump.offset, "there's no label called {jump.label}")

    @code[jump.instruction].place = u32(place)
  }
}

fn Assembler.operands(edit self, opcode: Opcode) -> Instruction fails ParseError {
  claim if succeeds {
    result.spares_zero() and (opcode is not :bit_xor | :sub or result.target != program.zero)
  }

  var instruction = Instruction { opcode }
  for index, operand in opcode.operands {
    invariant if opcode.operands[..index].has(:target) { instruction.target != program.zero }

    if index > 0 { @input.expect_token(",") }
    match operand {
      :target => instruction.target = @register()
      :base => instruction.base = @register()
      :value => @value(edit instruction)
      :address => @address(edit instruction)
      :label => @label()
    }
  }

  instruction
}

fn Assembler.label(edit self) fails ParseError {
  offset = @next_offset()
  label = @name("a label")
  @jumps.push(Jump { label, offset, instruction: @code.size })
}

fn Assembler.value(edit self, edit instruction: Instruction) fails ParseError {
  if @eat_register() is some(register) {
    instruction.source = register
  } else {
    instruction.constant = @constant()
  }
}

// Reads a sum of constants and at most one register, such as [digits + r1] or [r2 - 1].
fn Assembler.address(edit self, edit instruction: Instruction) fails ParseError {
  @input.expect_token("[")
  loop {
    at = @next_offset()
    if @eat_register() is some(register) {
      if instruction.base != program.zero {
        fail @input.error_at(at, "an address can have only one register")
      }

      instruction.base = register
    } else {
      instruction.place = instruction.place +% @constant()
    }

    while @input.eat_token("-") { instruction.place = instruction.place -% @constant() }
    if not @input.eat_token("+") { break }
  }

  @input.expect_token("]")
}

fn Assembler.register(edit self) -> Register fails ParseError {
  claim if succeeds { result != program.zero }

  @eat_register() else fail @input.error("expected a register, from r0 to r15")
}

fn Assembler.eat_register(edit self) -> Register? {
  _ = @input.skip_to_token()
  var ahead = copy @input
  register = try register_named(ahead.eat_word(word_chars))
  _ = @input.eat_word(word_chars)
  register
}

fn register_named(word: Str) -> Register? {
  number = try (try word.strip_prefix("r")).to_u64()
  if number < program.named_register_count { Register(number) } else { none }
}

fn Assembler.constant(edit self) -> u32 fails ParseError {
  at = @next_offset()
  if @input.eat("'") {
    [byte] = @quoted('\'') else fail @input.error_at(at, "expected one byte between the quotes")
    return byte
  }

  if @input.peek_byte() is some(first) and (first.is_letter() or first == '_') {
    name = @name("a constant")
    return @addresses.get(name)
      else fail @input.error_at(at, "no data or space called {name} is declared above")
  }

  is_negative = @input.eat("-")
  word = @input.eat_while(word_chars)
  number = parse_number(word) else fail @input.error_at(at, "expected a value that fits in 32 bits")
  if not is_negative { return number }
  if number > 1 << 31 {
    fail @input.error_at(at, "expected a value that fits in 32 bits")
  }

  0 -% number
}

fn parse_number(word: Str) -> u32? {
  if word.strip_prefix("0x") is some(hex) { return u32.of(try hex.parse_digits(16)) }
  u32.of(try word.parse_digits(10))
}

// Reads the bytes after an opening quote, and the closing one.
fn Assembler.quoted(edit self, quote: Char) -> List<u8> fails ParseError {
  var bytes = List<u8>()
  loop {
    at = @input.offset()
    match @input.next() {
      none | some('\n' | '\r') => fail @input.error_at(at, "expected a closing quote")
      some('\\') => bytes.push(@escape() else fail @input.error_at(at, "this isn't an escape"))
      some(c) if c == quote => return bytes
      some(_) => bytes.extend(@input.text_since(at))
    }
  }
}

fn Assembler.escape(edit self) -> u8? {
  match try @input.next() {
    'n' => '\n'
    'r' => '\r'
    't' => '\t'
    '0' => 0
    '\\' => '\\'
    '\'' => '\''
    '"' => '"'
    'x' => {
      high = try (try @input.next()).to_digit(16)
      low = try (try @input.next()).to_digit(16)
      u8(high * 16 + low)
    }
    else => none
  }
}

fn Assembler.name(edit self, wanted: Str) -> Text fails ParseError {
  at = @next_offset()
  word = Text(@input.eat_word(word_chars))
  if word.is_empty() or word[0].is_digit() or register_named(word) is not none {
    fail @input.error_at(at, "expected {wanted}")
  }

  word
}

fn Assembler.next_offset(edit self) -> Size {
  _ = @input.skip_to_token()
  @input.offset()
}
