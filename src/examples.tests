// Programs for other modules' tests, and plain ways to look at their runs.
import random { Rng }
import ./alu { Word }
import ./assembler
import ./liveness { Masks }
import ./machine { Machine, Program }
import ./recording { Run }

pub const nibble = "mov r1, 0xab\nand r2, r1, 0x0f\nout r2\n"
pub const countdown = "mov r1, 10\nagain: out r1\nsub r1, r1, 1\nbne r1, 0, again\n"

// Adds up the words from the label `tab` to the label `tab_end`, which the test has to declare.
pub const table_sum = """
  mov r1, tab
  loop: load r2, [r1]
  add r3, r3, r2
  add r1, r1, 1
  bltu r1, tab_end, loop
  out r3
  """

pub data Example { source: Text, program: Program, run: Run }

pub fn of(source: Str) -> Example {
  program = assembler.assemble(source).program
  Example { source, program, run: recording.record(program, max_cycles: 1000) }
}

// The words of data that `generated_code` works on, from address 0 on, and their declaration.
pub const generated_words: List<Text> = ["3", "0xf0f0", "-1", "0x80000000"]
pub const generated_data: Text = ".word {generated_words.join(", ")}"

pub fn generated(seed: Int) -> Example { of("{generated_data}\n{generated_code(seed)}") }

// Returns code that goes twice around a loop of random instructions. They share r0 to r3 and four
// words of memory, so that values often meet their own copies. It uses no register above r6.
pub fn generated_code(seed: Int) -> Text {
  var rng = random.new(seed), source = ""
  for number in 0..4 { source.add("mov r{number}, {constant(edit rng)}\n") }
  source.add("again:\n")
  length = rng.between(1, 12)
  for line in 0..length {
    source.add("line{line}: {instruction(edit rng, "line{rng.between(line + 1, length)}")}\n")
  }

  source + "line{length}: add r5, r5, 1\nbltu r5, 2, again\nout r0\nhalt\nf: jmp r6"
}

fn instruction(edit rng: Rng, later_label: Str) -> Text {
  into = "r{rng.below(4)}"
  (left, right) = (operand(edit rng), operand(edit rng))
  match rng.below(12) {
    0 => "out {left}"
    1 => "and r4, {left}, 3\nload {into}, [r4]"
    2 => "and r4, {left}, 3\nstore {right}, [r4]"
    3 => "{one_of(edit rng, "beq bne blt bge bltu bgeu")} {left}, {right}, {later_label}"
    4 => "mov {into}, {left}"
    5 => "call r6, f"
    else => "{one_of(edit rng, "add sub mul div rem and and or or xor shl shr sar")} {into}, {left}, {right}"
  }
}

fn operand(edit rng: Rng) -> Text {
  if rng.chance(0.7) { "r{rng.below(4)}" } else { constant(edit rng) }
}

fn constant(edit rng: Rng) -> Text {
  if rng.chance(0.3) { return "{u32.wrap(rng.next())}" }
  one_of(edit rng, "0 1 4 24 31 0xff 0xff00 0x7fffffff 0x80000000 -1")
}

fn one_of(edit rng: Rng, choices: Str) -> Text {
  words = choices.words().list()
  words[rng.below(words.size)]
}

// Returns the vulnerable bits before each cycle, in order of time.
pub fn Example.history(self) -> List<Masks> {
  liveness.history(@program, @run, 0, @run.cycles.size)
}

// Runs the program from the start, and flips the given bits just before one cycle. Returns its
// outputs, or none if it crashes or goes past `max_cycles`.
pub fn Example.outputs_with_flips(
  self,
  cycle: Int,
  flipped: Masks,
  max_cycles: Int,
) -> List<Word>? {
  var state = Machine.new(@program), outputs = List<Word>(), now = 0
  while state.is_running(@program.code) {
    if now == max_cycles { return none }
    if now == cycle {
      for register, bits in flipped { state.registers[register] ^= bits }
    }

    match state.step(@program.code) {
      :quiet => {}
      :output(word) => outputs.push(word)
      :crash(_) => return none
    }

    now += 1
  }

  outputs
}
