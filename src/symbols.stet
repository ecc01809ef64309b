// Symbols that stand for taints while a trace is being compiled.
//
// Uniting two symbols costs nothing when the trace runs. Ops are only made for a symbol that's
// written, stored or kept past the trace's end, and most are none of those.

import ../labels { LabelSet }
import ./ops { AddInput, CopyTaint, InWindow, InputTaint, Op, Union, clean_slot }
import ./term { Slot }

// The union of a node's taints, and of some bytes of the window, which have a bit each in `reads`.
pub data Symbol { node: u16 = 0, reads: u16 = 0 }

pub const blank = Symbol {}

// A set of slots, with a bit for each.
type Slots = [u64; 4]

// A node is the union of the taints in some slots. If it has more than one, it's worked out from
// the two nodes that it was first made of. A program usually adds to a total in the order of its
// input, and a pending union is cheapest in that order.
type Node { slots: Slots, left: u16 = 0, right: u16 = 0 }

pub type Symbols {
  nodes: List<Node> = [Node { slots: [0; 4] }],
  computed: List<(Symbol, Slot)> = [(blank, clean_slot)],
  next_slot: Int = clean_slot + 1,
  union_count: Int = 0,
}

pub fn Symbols.new() -> Symbols { Symbols {} }

// How many slots would be left if every union so far had to be worked out.
pub fn Symbols.spare_slots(self) -> Int { ops.slot_count - @next_slot - @union_count }

// Returns the first of some consecutive slots that aren't in use.
pub fn Symbols.new_slots(edit self, count: Size) -> Slot {
  @next_slot += count
  Slot(@next_slot - count)
}

// Returns a symbol for whatever taint a slot holds. It's to be called once for each slot.
pub fn Symbols.of_slot(edit self, slot: Slot) -> Symbol {
  var slots: Slots = [0; 4]
  slots[slot / 64] = u64(1) << (slot % 64)
  @nodes.push(Node { slots })
  symbol = Symbol { node: u16(@nodes.size - 1) }
  @computed.push((symbol, slot))
  symbol
}

pub fn Symbols.depends_on(self, symbol: Symbol, slot: Slot) -> Bool {
  (@nodes[symbol.node].slots[slot / 64] >> (slot % 64)) & 1 != 0
}

// Two symbols for the same slots and reads are equal.
pub inline fn Symbols.unite(edit self, a: Symbol, b: Symbol) -> Symbol {
  is_plain = a.node == b.node or a.node == 0 or b.node == 0
  node = if is_plain { max(a.node, b.node) } else { @unite_nodes(a.node, b.node) }
  Symbol { node, reads: a.reads | b.reads }
}

fn Symbols.unite_nodes(edit self, left: u16, right: u16) -> u16 {
  var slots = @nodes[left].slots
  for at, word in @nodes[right].slots { slots[at] |= word }
  if @nodes.find_last_where(node => node.slots == slots) is some(known) { return u16(known) }
  @nodes.push(Node { slots, left, right })
  @union_count += 1
  u16(@nodes.size - 1)
}

pub fn Symbols.known_slot(self, symbol: Symbol) -> Slot? {
  (try @computed.last_where(((known, _)) => known == symbol)).1
}

// Returns a slot that has a symbol's taint, and adds any ops that it takes to put it there.
// allow(may-not-terminate): a node's operands are older than it is.
pub fn Symbols.slot_of(edit self, symbol: Symbol, edit code: List<Op>) -> Slot {
  claim ops.is_quiet(old code, code)

  if @known_slot(symbol) is some(slot) { return slot }
  slot = @new_slots(1)
  @compute(symbol, slot, edit code)
  @computed.push((symbol, slot))
  slot
}

// Adds ops that put a symbol's taint in this slot.
pub fn Symbols.compute(edit self, symbol: Symbol, target: Slot, edit code: List<Op>) {
  claim ops.is_quiet(old code, code)

  // Start from the same node with some of these reads, if that has been worked out.
  start = @computed.last_where(
    ((known, _)) => known.node == symbol.node and known.reads & ~symbol.reads == 0
  )
  var (so_far, left) = start else (Symbol { node: symbol.node }, target)
  if start is none {
    node = @nodes[symbol.node]
    first = @slot_of(Symbol { node: node.left }, edit code)
    second = @slot_of(Symbol { node: node.right }, edit code)
    code.push(:union(Union { target, left: first, right: second }))
  }

  var reads = symbol.reads & ~so_far.reads
  if reads == 0 and left != target { code.push(:copy_taint(CopyTaint { target, source: left })) }

  // allow(may-not-terminate): each pass clears at least one bit.
  while reads != 0 {
    run = lowest_run(reads)
    input = in_window(run)
    if left == clean_slot {
      code.push(:input_taint(InputTaint { target, input }))
    } else {
      code.push(:add_input(AddInput { target, left, input }))
    }

    (reads, left) = (reads & ~run, target)
  }
}

// Returns a symbol's bytes, if it's just a range of the window.
pub fn Symbol.as_input(self) -> InWindow? {
  if @node == 0 and @reads != 0 and lowest_run(@reads) == @reads { in_window(@reads) } else { none }
}

// Keeps the lowest 1 bit, and those that follow it with no gap.
fn lowest_run(bits: u16) -> u16 { bits & ~(bits +% (bits & (0 -% bits))) }

fn in_window(run: u16) -> InWindow {
  InWindow { range: LabelSet.of_range(i32(run.count_ones()), u32(16 - run.leading_zeros())) }
}
