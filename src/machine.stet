// The invented processor. Its code and its data have separate memories, both addressed by word.
import ./alu { Condition, Operation, Word }

pub const register_count = 16

pub type Register = u8 where it < register_count
pub type Operand = register(Register) | constant(Word)

// What an instruction does with the values of its left and right operands.
pub type Action =
  | compute(Operation, into: Register)
  | load(into: Register, offset: Word)  // from the address left + offset
  | store(offset: Word)                 // right, at the address left + offset
  | branch(Condition, target: Word)
  | jump                  // to left
  | call(link: Register)  // to left, leaving the return address in link
  | output                // left

pub data Instruction { action: Action, left: Operand = :constant(0), right: Operand = :constant(0) }

// Calls `visit` for each register that the instruction reads or writes, perhaps more than once.
pub inline fn Instruction.each_register(self, visit: fn(Register)) {
  if @left is :register(register) { visit(register) }
  if @right is :register(register) { visit(register) }
  if @action is :compute(_, written) | :load(written, _) | :call(written) { visit(written) }
}

// A program stops when it reaches the address just past its last instruction.
pub data Program { code: List<Instruction>, memory: List<Word> }

pub type Crash = bad_address(Word) | bad_jump(Word)

// What can be seen of a cycle from outside.
pub type Event = quiet | output(Word) | crash(Crash)

pub data Machine { pc: Word, registers: [Word; register_count], memory: List<Word> }

pub fn Machine.new(program: Program) -> Machine {
  Machine { pc: 0, registers: [0; register_count], memory: program.memory }
}

pub inline fn Machine.is_running(self, code: [Instruction]) -> Bool { @pc < code.size }

pub inline fn Machine.value_of(self, operand: Operand) -> Word {
  match operand {
    :register(register) => @registers[register]
    :constant(word) => word
  }
}

// Runs one instruction. One that crashes changes nothing.
pub inline fn Machine.step(edit self, code: [Instruction]) -> Event {
  require @is_running(code)

  instruction = code[@pc]
  left = @value_of(instruction.left)
  right = @value_of(instruction.right)
  var next = @pc +% 1, event = Event.quiet
  match instruction.action {
    :compute(operation, into) => @registers[into] = operation.apply(left, right)
    :load(into, offset) => {
      address = left +% offset
      if address >= @memory.size { return :crash(:bad_address(address)) }
      @registers[into] = @memory[address]
    }
    :store(offset) => {
      address = left +% offset
      if address >= @memory.size { return :crash(:bad_address(address)) }
      @memory[address] = right
    }
    :branch(condition, target) => if condition.holds(left, right) {
      if target > code.size { return :crash(:bad_jump(target)) }
      next = target
    }
    :jump => {
      if left > code.size { return :crash(:bad_jump(left)) }
      next = left
    }
    :call(link) => {
      if left > code.size { return :crash(:bad_jump(left)) }
      @registers[link] = next
      next = left
    }
    :output => event = :output(left)
  }

  @pc = next
  event
}

// `next` and `event` are the two halves of `step`, in a form that claims can use.
pub fn Machine.next(self, code: [Instruction]) -> Machine {
  var state = self
  if state.is_running(code) { _ = state.step(code) }
  state
}

pub fn Machine.event(self, code: [Instruction]) -> Event {
  var state = copy self
  if state.is_running(code) { state.step(code) } else { :quiet }
}

pub spec fn Machine.after(self, code: [Instruction], cycles: Int) -> Machine {
  claim result.memory.size == @memory.size

  if cycles <= 0 { self } else { @after(code, cycles - 1).next(code) }
}

// The words that the machine outputs in its next `cycles` cycles.
pub spec fn Machine.outputs(self, code: [Instruction], cycles: Int) -> [Word] {
  if cycles <= 0 { return [] }
  earlier = @outputs(code, cycles - 1)
  if @after(code, cycles - 1).event(code) is :output(word) { earlier + [word] } else { earlier }
}

pub spec fn Machine.flipped(self, register: Int, bit: Int) -> Machine {
  require 0 <= register < register_count, 0 <= bit < alu.word_bits

  var state = self
  state.registers[register] ^= Word(1 << bit)
  state
}
