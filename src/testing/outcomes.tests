// Runs two machines side by side, and compares how they stop.

import ../machine { Fault, Machine }
import ./plain_machine { PlainMachine }

pub type Outcome = paused | halted | faulted(Fault)

pub trait Runnable { advance(edit self, steps: Int) -> Bool fails Fault }

Machine is Runnable {
  fn advance(edit self, steps: Int) -> Bool fails Fault { @run_for(steps) }
}

PlainMachine is Runnable {
  fn advance(edit self, steps: Int) -> Bool fails Fault { @run_for(steps) }
}

fn outcome_of(edit machine: any Runnable, steps: Int) -> Outcome {
  is_halted = machine.advance(steps) catch fault { return :faulted(fault) }
  if is_halted { :halted } else { :paused }
}

// Runs each for this many steps, and expects the same outcome, which it returns.
pub fn run_both(edit tested: Machine, edit reference: any Runnable, steps: Int) -> Outcome {
  expected = outcome_of(edit reference, steps)
  expect outcome_of(edit tested, steps) == expected
  expected
}
