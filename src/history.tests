// A slow model of routes, which keeps every byte that a run ever set, and the bytes it came from.
//
// It drives the plain machine, with each labeled byte's sources replaced by that byte's own id. So
// after a step, a result's sources are the ids of just the bytes that handed it their labels.

import ../tests/byte_model { Byte, sources_of, value_of }
import ./plain { PlainMachine }
import ./program { Program }

// One labeled byte of a step's result. Its id is its position in the history.
data Node { line: Int, from: Set<Int> }

pub type History {
  nodes: List<Node> = [],
  reads: List<Int> = [],    // The node of each input byte.
  writes: List<Int?> = [],  // The node of each output byte, if it has labels.
}

// Runs this many steps, or until the program halts or faults.
pub fn History.of(code: Program, input: List<u8>, include_indexes: Bool, steps: Int) -> History {
  var history = History {}, plain = PlainMachine.new(code, input, include_indexes)
  for _ in 0..steps {
    (instruction, line) = (code.code[plain.next], code.lines[plain.next])
    address = (value_of(plain.registers[instruction.base]) + instruction.place) % (1 << 32)
    input_at = plain.input_at
    _ = plain.run_for(1) catch _ { break }

    node = Node { line, from: Set() }
    edit target = plain.registers[instruction.target]
    match instruction.opcode {
      :input => if plain.input_at > input_at {
        history.reads.push(history.nodes.size)
        target[0].sources = Set.of([history.nodes.size])
        history.nodes.push(node)
      }
      :output => {
        edit written = plain.output[plain.output.size - 1..]
        history.add(edit written, node)
        history.writes.push(written[0].sources.keys().first())
      }
      :store8 => history.add(edit plain.memory[address..address + 1], node)
      :store16 => history.add(edit plain.memory[address..address + 2], node)
      :store32 => history.add(edit plain.memory[address..address + 4], node)
      else => history.add(edit target, node)
    }
  }

  history
}

fn History.add(edit self, edit bytes: [Byte], node: Node) {
  for edit byte in bytes {
    if byte.sources.is_empty() { continue }
    @nodes.push(Node { ..node, from: byte.sources })
    byte.sources = Set.of([@nodes.size - 1])
  }
}

// The fewest steps from an input byte to each node that its label gets to.
fn History.lengths(self, offset: Int) -> Map<Int, Int> {
  var lengths = Map<Int, Int>()
  for id, node in @nodes {
    if @reads.get(offset) == id { lengths[id] = 1 }
    if node.from.keys().filter_map(from => lengths.get(from)).min() is some(least) {
      lengths[id] = least + 1
    }
  }

  lengths
}

pub fn History.shortest(self, offset: Int, at: Int) -> Int? {
  @lengths(offset).get(try @writes[at])
}

// The lines of the nodes that the input byte leads to, and that lead to the output byte.
pub fn History.lines_between(self, offset: Int, at: Int) -> List<Int> {
  reached = @lengths(offset)
  var leading = Set<Int>(), lines = Set<Int>()
  for id, node in reverse @nodes {
    if @writes[at] != id and not leading.has(id) { continue }
    leading.add_all(node.from)
    if reached.has(id) { lines.add(node.line) }
  }

  lines.keys().sorted()
}
