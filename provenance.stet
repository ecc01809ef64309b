// Follows labels from input bytes through a simulated program, and tells which input bytes fed each
// byte of its output.

pub module

import scan
import ./labels
import ./src/assembler
import ./src/machine
import ./src/program
import ./src/routes

pub type Program = program.Program
pub type Machine = machine.Machine
pub type Options = machine.Options
pub type Range = labels.Range
pub type Route = routes.Route
pub type Step = routes.Step

pub type ParseError = scan.ParseError
pub type InputTooLarge = machine.InputTooLarge
pub type Fault = machine.Fault
pub type Problem = machine.Problem
pub type PatchError = machine.PatchError

// Reads a program in the assembly language that README.md describes.
pub fn assemble(text: Str) -> Program fails ParseError { assembler.assemble(text) }

// Runs a program until it halts, and returns the machine, which has the output and its sources.
pub fn run(code: Program, input: [u8], options: Options = Options {}) -> Machine
    fails InputTooLarge | Fault {
  machine.run(code, input, options)
}
