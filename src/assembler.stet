// Turns assembly text into a Program. README.md describes the language.

import scan { ParseError, Scanner }
import ./program { Instruction, Opcode, Program, Register }

const word_chars = ascii_set_where(c => c is 'a'..='z' | 'A'..='Z' | '0'..='9' | '_')

// A use of a label, which may be defined further down.
type Jump { label: Text, offset: Size, instruction: Size }

type Assembler {
  input: Scanner,
  code: List<Instruction> = [],
  offsets: List<Size> = [],  // Where each instruction is in the text.
  labels: Map<Text, Size> = Map(),
  jumps: List<Jump> = [],
}

pub fn assemble(text: Str) -> Program fails ParseError {
  var assembler = Assembler { input: scan.new(text, scan.Comments { line: ";" }) }
  while assembler.input.skip_to_token() is not none { assembler.statement() }
  assembler.emit(Instruction { opcode: :halt }, text.size)
  assembler.resolve_jumps()

  lines = scan.LineIndex.new(text)
  Program { code: assembler.code, lines: assembler.offsets.map(at => lines.line_at(at)) }
}

fn Assembler.statement(edit self) fails ParseError {
  at = @next_offset()
  word = @name("an instruction or a label")
  if @input.eat(":") {
    if @labels.has(word) {
      fail @input.error_at(at, "the label {word} is already defined")
    }

    @labels[word] = @code.size
  } else {
    opcode = Opcode.all.first_where(each_opcode => each_opcode.mnemonic == word)
      else fail @input.error_at(at, "there's no instruction called {word}")

    @emit(@operands(opcode), at)
  }
}

fn Assembler.emit(edit self, instruction: Instruction, at: Size) fails ParseError {
  if @code.size >= u32.max_value() { fail @input.error_at(at, "the code doesn't fit in 32 bits") }
  @code.push(instruction)
  @offsets.push(at)
}

fn Assembler.resolve_jumps(edit self) fails ParseError {
  for jump in @jumps {
    place = @labels.get(jump.label)
      else fail @input.error_at(jump.offset, "there's no label called {jump.label}")

    @code[jump.instruction].place = u32(place)
  }
}

fn Assembler.operands(edit self, opcode: Opcode) -> Instruction fails ParseError {
  var instruction = Instruction { opcode }
  for index, operand in opcode.operands {
    if index > 0 { @input.expect_token(",") }
    match operand {
      :target => instruction.target = @register()
      :value => @value(edit instruction)
      :label => @label()
    }
  }

  instruction
}

fn Assembler.label(edit self) fails ParseError {
  offset = @next_offset()
  label = @name("a label")
  @jumps.push(Jump { label, offset, instruction: @code.size })
}

fn Assembler.value(edit self, edit instruction: Instruction) fails ParseError {
  if @eat_register() is some(register) {
    instruction.source = register
  } else {
    instruction.constant = @constant()
  }
}

fn Assembler.register(edit self) -> Register fails ParseError {
  @eat_register() else fail @input.error("expected a register, from r0 to r15")
}

fn Assembler.eat_register(edit self) -> Register? {
  _ = @input.skip_to_token()
  var ahead = copy @input
  register = try register_named(ahead.eat_word(word_chars))
  _ = @input.eat_word(word_chars)
  register
}

fn register_named(word: Str) -> Register? {
  number = try (try word.strip_prefix("r")).to_u64()
  if number < program.zero { Register(number) } else { none }
}

fn Assembler.constant(edit self) -> u32 fails ParseError {
  at = @next_offset()
  if @input.eat("'") {
    [byte] = @quoted('\'') else fail @input.error_at(at, "expected one byte between the quotes")
    return byte
  }

  is_negative = @input.eat("-")
  word = @input.eat_while(word_chars)
  number = parse_number(word) else fail @input.error_at(at, "expected a value that fits in 32 bits")
  if not is_negative { return number }
  if number > 1 << 31 {
    fail @input.error_at(at, "expected a value that fits in 32 bits")
  }

  0 -% number
}

fn parse_number(word: Str) -> u32? {
  if word.strip_prefix("0x") is some(hex) { return u32.of(try hex.parse_digits(16)) }
  u32.of(try word.parse_digits(10))
}

// Reads the bytes after an opening quote, and the closing one.
fn Assembler.quoted(edit self, quote: Char) -> List<u8> fails ParseError {
  var bytes = List<u8>()
  loop {
    at = @input.offset()
    match @input.next() {
      none | some('\n') => fail @input.error_at(at, "expected a closing quote")
      some('\\') => bytes.push(@escape() else fail @input.error_at(at, "this isn't an escape"))
      some(c) if c == quote => return bytes
      some(_) => bytes.extend(@input.text_since(at))
    }
  }
}

fn Assembler.escape(edit self) -> u8? {
  match try @input.next() {
    'n' => '\n'
    'r' => '\r'
    't' => '\t'
    '0' => 0
    '\\' => '\\'
    '\'' => '\''
    '"' => '"'
    'x' => {
      high = try (try @input.next()).to_digit(16)
      low = try (try @input.next()).to_digit(16)
      u8(high * 16 + low)
    }
    else => none
  }
}

fn Assembler.name(edit self, wanted: Str) -> Text fails ParseError {
  at = @next_offset()
  word = Text(@input.eat_word(word_chars))
  if word.is_empty() or word[0].is_digit() or register_named(word) is not none {
    fail @input.error_at(at, "expected {wanted}")
  }

  word
}

fn Assembler.next_offset(edit self) -> Size {
  _ = @input.skip_to_token()
  @input.offset()
}
