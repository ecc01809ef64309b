// A slow model of routes, which keeps every byte that a run ever set, and the bytes it came from.
//
// It drives the plain machine, with each labeled byte's sources replaced by that byte's own id. So
// after a step, a result's sources are the ids of just the bytes that handed it their labels.

import ../program { Program }
import ../replay { Patch }
import ../routes { Step }
import ./byte_model { Byte, sources_of, value_of }
import ./plain_machine { PlainMachine }

// One labeled byte of a step's result. Its id is its position among the nodes.
data Node {
  number: Int,
  line: Int,
  instruction: Text,
  address: u32? = none,
  result: Int = 0,
  from: Set<Int> = Set(),
  from_index: Set<Int> = Set(),  // Those of `from` that were in the address's register.
  from_data: Set<Int> = Set(),   // And those that were in the operands or the byte that was moved.
}

pub type RouteModel {
  nodes: List<Node> = [],
  reads: List<Int> = [],    // The node of each input byte.
  writes: List<Int?> = [],  // The node of each output byte, if it has labels.
}

// Runs this many steps, or until the program halts or faults.
pub fn RouteModel.of(
  code: Program,
  input: List<u8>,
  include_indexes: Bool,
  steps: Int,
  patches: [Patch],
) -> RouteModel {
  var model = RouteModel {}, plain = PlainMachine.new(code, input, include_indexes)
  texts = code.listing.lines()
  for number in 1..=steps {
    for patch in patches {
      if patch.after_steps == number - 1 { plain.patch(patch.address, patch.bytes) }
    }

    instruction = code.code[plain.next]
    var node = Node { number, line: code.lines[plain.next], instruction: texts[plain.next] }
    (index, source) =
      (copy plain.registers[instruction.base], copy plain.registers[instruction.source])
    address = (value_of(index) + instruction.place) % (1 << 32)
    if instruction.opcode.operands.has(:address) {
      node.address = u32(address)
      if include_indexes { node.from_index = sources_of(index) }
    }

    input_at = plain.input_at
    _ = plain.run_for(1) catch _ { break }

    edit target = plain.registers[instruction.target]
    match instruction.opcode {
      :input => if plain.input_at > input_at {
        model.reads.push(model.nodes.size)
        target[0].sources = Set.of([model.nodes.size])
        model.nodes.push(Node { ..node, result: target[0].value })
      }
      :output => {
        edit written = plain.output[plain.output.size - 1..]
        model.add(edit written, source, node)
        model.writes.push(written[0].sources.keys().first())
      }
      :store8 => model.add(edit plain.memory[address..address + 1], source, node)
      :store16 => model.add(edit plain.memory[address..address + 2], source, node)
      :store32 => model.add(edit plain.memory[address..address + 4], source, node)
      :load8 | :load16 | :load32 => model.add(edit target, plain.memory[address..], node)
      else => model.add(edit target, copy target, node)
    }
  }

  model
}

// Adds a step's result. `originals` are its bytes as they were before an index was added to them.
fn RouteModel.add(edit self, edit bytes: [Byte], originals: [Byte], node: Node) {
  var value = 0
  for lane, byte in bytes { value += byte.value << (8 * lane) }
  for lane, edit byte in bytes {
    if byte.sources.is_empty() { continue }
    @nodes.push(Node {
      ..node,
      result: value,
      from: byte.sources,
      from_data: originals[lane].sources,
    })

    byte.sources = Set.of([@nodes.size - 1])
  }
}

// The fewest steps from an input byte to each node that its label gets to.
fn RouteModel.lengths(self, offset: Int) -> Map<Int, Int> {
  var lengths = Map<Int, Int>()
  for id, node in @nodes {
    if @reads.get(offset) == id { lengths[id] = 1 }
    if node.from.keys().filter_map(from => lengths.get(from)).min() is some(least) {
      lengths[id] = least + 1
    }
  }

  lengths
}

pub fn RouteModel.shortest(self, offset: Int, at: Int) -> Int? {
  @lengths(offset).get(try @writes[at])
}

// The lines of the nodes that the input byte leads to, and that lead to the output byte.
pub fn RouteModel.lines_between(self, offset: Int, at: Int) -> List<Int> {
  reached = @lengths(offset)
  var leading = Set<Int>(), lines = Set<Int>()
  for id, node in reverse @nodes {
    if @writes[at] != id and not leading.has(id) { continue }
    leading.add_all(node.from)
    if reached.has(id) { lines.add(node.line) }
  }

  lines.keys().sorted()
}

// Whether these steps ran as they say, and handed the label from byte to byte between these two.
pub fn RouteModel.has_route(self, offset: Int, at: Int, steps: [Step]) -> Bool {
  var holders = Set<Int>()
  for nth, step in steps {
    var next = Set<Int>()
    for id, node in @nodes {
      if node.number != step.number { continue }
      is_as_shown = (node.line, node.instruction, node.result, node.address)
        == (step.line, step.instruction, Int(step.result), step.address)
      is_handed = if nth == 0 {
        @reads[offset] == id and not step.is_index
      } else if step.is_index {
        node.from_index.has_any(holders)
      } else {
        node.from_data.has_any(holders)
      }

      if is_as_shown and is_handed { next.add(id) }
    }

    holders = next
  }

  @writes[at] is some(write) and holders.has(write)
}
