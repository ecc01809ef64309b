// Joins ops that often come together, which saves going from one to the next.
//
// A joined op takes the first one's place, and skips the rest. They stay behind it, so no op moves,
// and in an uncommon case it can do just the first one's job and leave the rest to them.

part proofs/fusing

import ./engine { Engine }
import ./ops { Op }
import ./pending
import ./taint { Taint }

pub fn fuse(edit code: [Op]) {
  for at in 0..code.size {
    if fused(code[at..]) is some(op) { code[at] = op }
  }
}

fn fused(code: [Op]) -> Op? {
  match code {
    [:load8(load) | :then_load8(load), :write_input(write), ..] if is_result(write.value, load) =>
      :write_from_table(ops.WriteFromTable { load, input: write.input })
    [:load8_tainted(load), :write(write), ..]
      if is_result(write.value, load) and write.taint == load.taint => :write_from_memory(load)
    [:load8_tainted(load), :union(union), ..] if union.left == load.taint =>
      :load8_indexed(ops.IndexedLoad { load, index: union.right, target: union.target })
    [:write_input(write), :if_within(branch), ..]
      if write.value == ops.Sum { slot: branch.value.slot } => :write_and_test(ops.WriteAndTest {
        tested: branch.value,
        limit: branch.limit,
        input: write.input,
      })
    [:load32_tainted(load), :add_input(add), :store32_tainted(store), ..] => {
      is_in_place = store.address == load.address and store.value.slot == load.target
      is_added_to = add.left == load.taint and store.taint == add.target
      if not is_in_place or not is_added_to or add.input.range.size() != 1 { return none }
      end = u8(add.input.range.end())
      :count(ops.Count { load, amount: store.value.offset, end, target: add.target })
    }
    else => none
  }
}

fn is_result(value: ops.Sum, load: ops.Load) -> Bool { value == ops.Sum { slot: load.target } }
