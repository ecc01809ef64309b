// Runs a program again, and follows just some of its input bytes' labels.
//
// Where a machine keeps a set beside each byte, a replay keeps a tag of fixed size. So it stores no
// sets, and its memory doesn't grow as it runs.

import ../labels { Range }
import ./program { Instruction, Program }
import ./words { Lane, Shift }

const register_count = program.zero + 1

// All that decides what a machine does.
pub data Run { program: read Program, input: [u8], include_indexes: Bool }

// Of the tags that meet in a byte, the one with the highest rank wins.
pub type Tag { rank: Int }

// This is all zeros, so memory that's declared and never used takes no room.
const unlabeled = Tag { rank: 0 }

// Other labels matter because a mask's byte only counts as a constant if it has none at all.
const not_followed = Tag { rank: 1 }
const followed = Tag { rank: 2 }

type Tags = [Tag; 4]

inline fn Tag.is_labeled(self) -> Bool { @rank > unlabeled.rank }
inline fn Tag.is_followed(self) -> Bool { @rank > not_followed.rank }

inline fn unite(a: Tag, b: Tag) -> Tag {
  if b.rank > a.rank { b } else { a }
}

pub type Replay {
  run: Run,
  offsets: Range,  // The input bytes whose labels are followed.
  input_at: Size = 0,
  next: Size = 0,  // The position of the next instruction.
  pub readonly written: Size = 0,
  values: [u32; register_count] = [0; register_count],
  tags: [Tags; register_count] = [[unlabeled; 4]; register_count],
  memory: List<u8>,
  memory_tags: List<Tag>,
}

// Runs until it has written this many bytes. A machine has to have got that far, so there's no
// fault on the way.
//
// It calls `visit` for each byte that a step is about to give a followed label to.
pub inline fn follow(run: Run, offsets: Range, output_size: Size, visit: fn(Replay)) {
  memory = run.program.starting_memory()
  var replay = Replay { run, offsets, memory, memory_tags: List.filled(memory.size, unlabeled) }

  // allow(may-not-terminate): the machine wrote that many.
  while replay.written < output_size { replay.step(visit) }
}

pub inline fn Replay.instruction(self) -> Instruction { @run.program.code[@next] }

inline fn Replay.step(edit self, visit: fn(Replay)) {
  instruction = @instruction()
  next = @next_after(instruction)
  if @result(instruction) is some(value) {
    tags = @incoming(instruction)
    for tag in tags {
      if tag.is_followed() { visit(self) }
    }

    @put(instruction, value, tags)
  }

  @next = next
}

inline fn Replay.left(self, instruction: Instruction) -> u32 { @values[instruction.base] }

inline fn Replay.right(self, instruction: Instruction) -> u32 {
  @values[instruction.source] +% instruction.constant
}

inline fn Replay.address(self, instruction: Instruction) -> u32 {
  @values[instruction.base] +% instruction.place
}

inline fn Replay.next_after(self, instruction: Instruction) -> Size {
  (left, right) = (@left(instruction), @right(instruction))
  is_taken = match instruction.opcode {
    :input => @input_at >= @run.input.size
    :jump | :call => true
    :jump_eq => left == right
    :jump_ne => left != right
    :jump_lt => left < right
    :jump_le => left <= right
    :jump_gt => left > right
    :jump_ge => left >= right
    :jump_back => return left
    :halt => panic("a replay writes all that its machine did")
    else => false
  }

  if is_taken { instruction.place } else { @next + 1 }
}

// Returns what an instruction is about to put in its target, store or write, if anything.
inline fn Replay.result(self, instruction: Instruction) -> u32? {
  (left, right) = (@left(instruction), @right(instruction))
  match instruction.opcode {
    :move | :store32 => right
    :input => u32(try @run.input.get(@input_at))
    :output | :store8 => right & 0xff
    :store16 => right & 0xffff
    :load8 => words.load(@memory, @address(instruction), 1)
    :load16 => words.load(@memory, @address(instruction), 2)
    :load32 => words.load(@memory, @address(instruction), 4)
    :add => left +% right
    :sub => left -% right
    :mul => left *% right
    :div => left / right
    :rem => left % right
    :bit_and => left & right
    :bit_or => left | right
    :bit_xor => left ^ right
    :shl => Shift.left.apply(left, right % 32)
    :shr => Shift.right.apply(left, right % 32)
    :sar => Shift.signed_right.apply(left, right % 32)
    :call => u32(@next + 1)
    :jump | :jump_eq | :jump_ne | :jump_lt | :jump_le | :jump_gt | :jump_ge => none
    :jump_back | :halt => none
  }
}

// Returns the tags that each byte of that result takes from the operands.
inline fn Replay.incoming(self, instruction: Instruction) -> Tags {
  (left, right) = (@tags[instruction.base], @tags[instruction.source])
  match instruction.opcode {
    :move => right
    :input => {
      tag = if @offsets.start <= @input_at < @offsets.end { followed } else { not_followed }
      [tag, unlabeled, unlabeled, unlabeled]
    }
    :output => [right[0], unlabeled, unlabeled, unlabeled]
    :load8 => @moved(instruction, 1, lane => @memory_tags[@address(instruction) + lane])
    :load16 => @moved(instruction, 2, lane => @memory_tags[@address(instruction) + lane])
    :load32 => @moved(instruction, 4, lane => @memory_tags[@address(instruction) + lane])
    :store8 => @moved(instruction, 1, lane => right[lane])
    :store16 => @moved(instruction, 2, lane => right[lane])
    :store32 => @moved(instruction, 4, lane => right[lane])
    :add | :sub | :mul | :div | :rem => words.arithmetic(left, right, unite)
    :bit_and => @masked(instruction, 0)
    :bit_or => @masked(instruction, 0xff)
    :bit_xor => words.bytewise(left, right, unite)
    :shl => @shifted(instruction, :left)
    :shr => @shifted(instruction, :right)
    :sar => @shifted(instruction, :signed_right)
    :jump | :jump_eq | :jump_ne | :jump_lt | :jump_le | :jump_gt | :jump_ge => [unlabeled; 4]
    :call | :jump_back | :halt => [unlabeled; 4]
  }
}

inline fn Replay.moved(
  self,
  instruction: Instruction,
  width: words.Width,
  original: fn(Lane) -> Tag,
) -> Tags {
  index = if @run.include_indexes { words.whole(@tags[instruction.base], unite) } else { unlabeled }
  words.by_lane(lane => if lane < width { unite(original(lane), index) } else { unlabeled })
}

inline fn Replay.masked(self, instruction: Instruction, deciding: u8) -> Tags {
  words.by_lane(lane => {
    (left, right) = (@tags[instruction.base][lane], @tags[instruction.source][lane])
    is_decided = (not left.is_labeled() and words.byte_of(@left(instruction), lane) == deciding)
      or (not right.is_labeled() and words.byte_of(@right(instruction), lane) == deciding)
    if is_decided { unlabeled } else { unite(left, right) }
  })
}

inline fn Replay.shifted(self, instruction: Instruction, shift: Shift) -> Tags {
  tags = words.shifted(shift, @tags[instruction.base], @right(instruction) % 32, unlabeled, unite)
  words.bytewise(tags, [@tags[instruction.source][0]; 4], unite)
}

inline fn Replay.put(edit self, instruction: Instruction, value: u32, tags: Tags) {
  match instruction.opcode {
    :output => @written += 1
    :store8 => @save(@address(instruction), 1, value, tags)
    :store16 => @save(@address(instruction), 2, value, tags)
    :store32 => @save(@address(instruction), 4, value, tags)
    else => {
      if instruction.opcode == :input { @input_at += 1 }
      (@values[instruction.target], @tags[instruction.target]) = (value, tags)
    }
  }
}

inline fn Replay.save(edit self, address: Size, width: words.Width, value: u32, tags: Tags) {
  words.store(edit @memory, address, width, value)
  for lane in 0..width { @memory_tags[address + lane] = tags[lane] }
}
