// A converter says that a two-inch bolt is over two meters long. This finds out why.
import provenance { Options, Range }

const converter: [u8] = embed "inches_to_mm.asm"
const parts = "hinge,3\nM8 bolt,2\nshelf,24\n"
const wrong_number = "2083"

// Prints the lines of the input that have a source, and marks each one.
fn print_marked(sources: [Range]) {
  var start = 0
  for line in parts.lines() {
    var marks = ""
    for offset in start..start + line.size {
      marks.add(if sources.any(range => range.start <= offset < range.end) { "^" } else { " " })
    }

    if not marks.is_blank() { Console.print("  {line}\n  {marks.trim_end()}") }
    start += line.size + 1
  }
}

fn main() {
  program = provenance.assemble(converter.utf8_lossy())

  // The converter looks its digits up in a table, so without this they'd have no sources.
  var machine = provenance.run(program, parts, Options { include_indexes: true })
  Console.print("In inches:\n{parts}\nIn millimeters:\n{machine.output.utf8_lossy()}")

  at = machine.output.find_bytes(wrong_number) else panic("the converter's bug has been fixed")
  sources = machine.sources_between(at, at + wrong_number.size)
  Console.print("{wrong_number} came from input bytes {sources}:")
  print_marked(sources)

  // The first of them is in the part's name, and has no business in its length.
  stray = sources[0].start
  route = machine.route(stray, at) else panic("a byte has a route from each of its sources")
  Console.print("\nInput byte {stray} got to its first digit like this:\n{route}")
  Console.print("\nIt reached output bytes {machine.reach(stray, stray + 1)}.")
}
