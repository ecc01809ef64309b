import random
import ../labels { LabelSet, LabelStore }
import ./engine { Engine }
import ./pending { Pending }
import ./taint { Taint }

test "a symbol's ops work out the union that it stands for" (seed: u32) {
  var rng = random.new(seed), symbols = Symbols.new(), code = List<Op>()
  var machine = Engine { input_at: 100 }, unions = Pending.new(), store = LabelStore.new(200)
  var known: List<(Symbol, LabelSet)> = [(blank, labels.empty)], checks = List<(Slot, LabelSet)>()
  for at in 0..ops.window_size {
    set = store.single(rng.below(20))
    machine.taints[at] = Taint.of(set)
    if at < 5 { known.push((symbols.of_slot(Slot(at)), set)) }
    known.push((Symbol { reads: u16(1) << at }, store.single(100 + at)))
  }

  for _ in 0..60 {
    (a, b) = (known[rng.below(known.size)], known[rng.below(known.size)])
    (symbol, set) = (symbols.unite(a.0, b.0), store.union(a.1, b.1))
    known.push((symbol, set))
    if rng.chance(0.3) { checks.push((symbols.slot_of(symbol, edit code), set)) }
  }

  code.push(:unlinked(0))
  var memory = List<u8>(), memory_taints = List<Taint>()
  loop {
    machine.run(code, [], edit memory, edit memory_taints, edit unions.deltas)
    if not machine.finish(code[machine.next], [], [], edit unions, labels.LabelStore.new(0)) {
      break
    }
  }

  for (slot, set) in checks {
    expect unions.settle(machine.taints[slot], edit store) == set
  }
}

test "a union with what's already there is the same symbol, and a run of reads takes one op" {
  var symbols = Symbols.new(), code = List<Op>()
  (a, b) = (symbols.of_slot(0), symbols.of_slot(1))
  both = symbols.unite(a, b)
  expect symbols.unite(b, a) == both and symbols.unite(a, both) == both
  _ = symbols.slot_of(symbols.unite(a, Symbol { reads: 0xffff }), edit code)
  expect code.size == 1
}
