// Runs a program again, and follows just some of its input bytes' labels.
//
// Where a machine keeps a set beside each byte, a replay keeps a tag of fixed size. So it stores no
// sets, and its memory doesn't grow as it runs.

import ../labels { Range }
import ./program { Instruction, Program, register_count }
import ./words { Lane, Shift }

// Bytes that a caller put in a machine's memory, once it had taken this many steps.
pub data Patch { after_steps: Int, address: Size, bytes: List<u8> }

// All that decides what a machine does. The patches are in the order that they were made.
pub data Run { program: read Program, input: [u8], include_indexes: Bool, patches: [Patch] }

// A byte that has a followed label is tagged with the length of that label's shortest route to it,
// and with a payload for the caller's own use.
//
// The rank is higher the shorter that route is, and is lowest for a byte that has no route.
pub type Tag { rank: Int, pub readonly payload: u64 = 0 }

// This is all zeros, so memory that's declared and never used takes no room.
const unlabeled = Tag { rank: 0 }

// Other labels matter because a mask's byte only counts as a constant if it has none at all.
const not_followed = Tag { rank: 1 }

// A followed byte that's still in the input, and so has taken no steps.
const unread = Tag { rank: Int.max_value() }

pub type Tags = [Tag; 4]

pub inline fn Tag.is_labeled(self) -> Bool { @rank > unlabeled.rank }
pub inline fn Tag.is_followed(self) -> Bool { @rank > not_followed.rank }
pub inline fn Tag.length(self) -> Int { unread.rank - @rank }

// What becomes of payloads where routes meet: only the shortest one's is kept, or all of their
// bits.
pub type Payloads = shortest | merged

// A tie goes to the first, whatever the payloads are. So every replay picks the same routes.
inline fn Payloads.unite(self, first: Tag, second: Tag) -> Tag {
  best = if second.rank > first.rank { second } else { first }
  if self == :merged {
    Tag { rank: best.rank, payload: first.payload | second.payload }
  } else {
    best
  }
}

pub type Replay {
  pub readonly run: Run,
  pub readonly offsets: Range,  // The input bytes whose labels are followed.
  pub readonly input_at: Size = 0,
  pub readonly next: Size = 0,   // The position of the next instruction.
  pub readonly number: Int = 1,  // Its number in the run.
  written: Size = 0,
  pub readonly values: [u32; register_count] = [0; register_count],
  pub readonly tags: [Tags; register_count] = [[unlabeled; 4]; register_count],
  memory: List<u8>,
  pub readonly memory_tags: List<Tag>,
}

// Runs until it has written this many bytes. A machine has to have got that far, so there's no
// fault on the way.
//
// It calls `visit` for each byte that a step is about to give a followed label to. That's given the
// byte's lane and its tag, whose length counts this step, and returns its new payload.
pub inline fn follow(
  run: Run,
  offsets: Range,
  output_size: Size,
  payloads: Payloads,
  visit: fn(Replay, Lane, Tag) -> u64,
) {
  memory = run.program.starting_memory()
  var replay = Replay { run, offsets, memory, memory_tags: List.filled(memory.size, unlabeled) }
  for made in 0..=run.patches.size {
    patch = run.patches.get(made)
    pause = patch?.after_steps else Int.max_value()

    // allow(may-not-terminate): the machine wrote that many.
    while replay.written < output_size and replay.number <= pause { replay.step(payloads, visit) }
    if replay.written == output_size { return }
    if patch is some(due) { replay.apply(due) }
  }
}

fn Replay.apply(edit self, patch: Patch) {
  (start, end) = (patch.address, patch.address + patch.bytes.size)
  @memory[start..end].copy_from(patch.bytes)
  @memory_tags[start..end].fill(unlabeled)
}

inline fn Replay.instruction(self) -> Instruction { @run.program.code[@next] }

// The position of the output byte that this step writes, if it's a write.
pub inline fn Replay.writing(self) -> Size? {
  if @instruction().opcode == :output { @written } else { none }
}

// What a step does, as far as one byte of its result goes.
pub data Effect { result: u32, address: u32?, is_index: Bool }

// This is for a step that's being visited, and so has a result.
pub fn Replay.effect(self, lane: Lane) -> Effect {
  instruction = @instruction()
  value = @outcome(instruction) else panic("a step that hands on a label has a result")
  address = @address(instruction)
  original = match instruction.opcode {
    :load8 | :load16 | :load32 => @memory_tags[address + lane]
    :store8 | :store16 | :store32 => @tags[instruction.source][lane]
    else => return Effect { result: value, address: none, is_index: false }
  }

  is_index = @incoming(instruction, :shortest)[lane].rank > original.rank
  Effect { result: value, address, is_index }
}

inline fn Replay.step(edit self, payloads: Payloads, visit: fn(Replay, Lane, Tag) -> u64) {
  instruction = @instruction()
  next = @next_after(instruction)
  if @outcome(instruction) is some(value) {
    incoming = @incoming(instruction, payloads)
    tags = words.by_lane(lane => @handed_on(lane, incoming[lane], visit))
    @put(instruction, value, tags)
  }

  (@next, @number) = (next, @number + 1)
}

inline fn Replay.handed_on(self, lane: Lane, tag: Tag, visit: fn(Replay, Lane, Tag) -> u64) -> Tag {
  if not tag.is_followed() { return tag }
  longer = Tag { rank: tag.rank - 1, payload: tag.payload }
  Tag { rank: longer.rank, payload: visit(self, lane, longer) }
}

inline fn Replay.left(self, instruction: Instruction) -> u32 { @values[instruction.base] }

inline fn Replay.right(self, instruction: Instruction) -> u32 {
  @values[instruction.source] +% instruction.constant
}

inline fn Replay.address(self, instruction: Instruction) -> u32 {
  @values[instruction.base] +% instruction.place
}

inline fn Replay.next_after(self, instruction: Instruction) -> Size {
  (left, right) = (@left(instruction), @right(instruction))
  is_taken = match instruction.opcode {
    :input => @input_at >= @run.input.size
    :jump | :call => true
    :jump_eq => left == right
    :jump_ne => left != right
    :jump_lt => left < right
    :jump_le => left <= right
    :jump_gt => left > right
    :jump_ge => left >= right
    :jump_back => return left
    :halt => panic("a replay writes all that its machine did")
    else => false
  }

  if is_taken { instruction.place } else { @next + 1 }
}

// Returns what an instruction is about to put in its target, store or write, if anything.
inline fn Replay.outcome(self, instruction: Instruction) -> u32? {
  claim if instruction.opcode.calculate(@left(instruction), @right(instruction)) is some(value) {
    result == value
  }

  (left, right) = (@left(instruction), @right(instruction))
  match instruction.opcode {
    :move | :store32 => right
    :input => u32(try @run.input.get(@input_at))
    :output | :store8 => right & 0xff
    :store16 => right & 0xffff
    :load8 => words.load(@memory, @address(instruction), 1)
    :load16 => words.load(@memory, @address(instruction), 2)
    :load32 => words.load(@memory, @address(instruction), 4)
    :add => left +% right
    :sub => left -% right
    :mul => left *% right
    :div => left / right
    :rem => left % right
    :bit_and => left & right
    :bit_or => left | right
    :bit_xor => left ^ right
    :shl => Shift.left.apply(left, right % 32)
    :shr => Shift.right.apply(left, right % 32)
    :sar => Shift.signed_right.apply(left, right % 32)
    :call => u32(@next + 1)
    :jump | :jump_eq | :jump_ne | :jump_lt | :jump_le | :jump_gt | :jump_ge => none
    :jump_back | :halt => none
  }
}

// Returns the tags that each byte of that result takes from the operands.
pub inline fn Replay.incoming(self, instruction: Instruction, payloads: Payloads) -> Tags {
  (left, right) = (@tags[instruction.base], @tags[instruction.source])
  match instruction.opcode {
    :move => right
    :input => {
      tag = if @offsets.start <= @input_at < @offsets.end { unread } else { not_followed }
      [tag, unlabeled, unlabeled, unlabeled]
    }
    :output => [right[0], unlabeled, unlabeled, unlabeled]
    :load8 => @moved(instruction, payloads, 1, lane => @memory_tags[@address(instruction) + lane])
    :load16 => @moved(instruction, payloads, 2, lane => @memory_tags[@address(instruction) + lane])
    :load32 => @moved(instruction, payloads, 4, lane => @memory_tags[@address(instruction) + lane])
    :store8 => @moved(instruction, payloads, 1, lane => right[lane])
    :store16 => @moved(instruction, payloads, 2, lane => right[lane])
    :store32 => @moved(instruction, payloads, 4, lane => right[lane])
    :add | :sub | :mul | :div | :rem =>
      words.arithmetic(left, right, (a, b) => payloads.unite(a, b))
    :bit_and => @masked(instruction, payloads, 0)
    :bit_or => @masked(instruction, payloads, 0xff)
    :bit_xor => words.bytewise(left, right, (a, b) => payloads.unite(a, b))
    :shl => @shifted(instruction, payloads, :left)
    :shr => @shifted(instruction, payloads, :right)
    :sar => @shifted(instruction, payloads, :signed_right)
    :jump | :jump_eq | :jump_ne | :jump_lt | :jump_le | :jump_gt | :jump_ge => [unlabeled; 4]
    :call | :jump_back | :halt => [unlabeled; 4]
  }
}

inline fn Replay.moved(
  self,
  instruction: Instruction,
  payloads: Payloads,
  width: words.Width,
  original: fn(Lane) -> Tag,
) -> Tags {
  index = if @run.include_indexes {
    words.whole(@tags[instruction.base], (a, b) => payloads.unite(a, b))
  } else {
    unlabeled
  }

  words.by_lane(lane => if lane < width {
    payloads.unite(original(lane), index)
  } else {
    unlabeled
  })
}

inline fn Replay.masked(self, instruction: Instruction, payloads: Payloads, deciding: u8) -> Tags {
  words.by_lane(lane => {
    (left, right) = (@tags[instruction.base][lane], @tags[instruction.source][lane])
    is_decided = (not left.is_labeled() and words.byte_of(@left(instruction), lane) == deciding)
      or (not right.is_labeled() and words.byte_of(@right(instruction), lane) == deciding)
    if is_decided { unlabeled } else { payloads.unite(left, right) }
  })
}

inline fn Replay.shifted(self, instruction: Instruction, payloads: Payloads, shift: Shift) -> Tags {
  tags = words.shifted(
    shift,
    @tags[instruction.base],
    @right(instruction) % 32,
    unlabeled,
    (a, b) => payloads.unite(a, b),
  )
  words.bytewise(tags, [@tags[instruction.source][0]; 4], (a, b) => payloads.unite(a, b))
}

inline fn Replay.put(edit self, instruction: Instruction, value: u32, tags: Tags) {
  match instruction.opcode {
    :output => @written += 1
    :store8 => @save(@address(instruction), 1, value, tags)
    :store16 => @save(@address(instruction), 2, value, tags)
    :store32 => @save(@address(instruction), 4, value, tags)
    else => {
      if instruction.opcode == :input { @input_at += 1 }
      @values[instruction.target] = value

      // The tags were just written one at a time, and reading them as vectors would stall.
      edit kept = @tags[instruction.target]
      for lane in 0..4 {
        (kept[lane].rank, kept[lane].payload) = (tags[lane].rank, tags[lane].payload)
      }
    }
  }
}

inline fn Replay.save(edit self, address: Size, width: words.Width, value: u32, tags: Tags) {
  words.store(edit @memory, address, width, value)
  for lane in 0..width { @memory_tags[address + lane] = tags[lane] }
}
