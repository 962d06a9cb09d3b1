// Runs the instruction once, as the first of three, with 7 in r1 and two words of memory.
fn after(instruction: Instruction) -> (Machine, Event) {
  program = Program { code: List.filled(3, instruction), memory: [10, 20] }
  var machine = Machine.new(program)
  machine.registers[1] = 7
  event = machine.step(program.code)
  (machine, event)
}

test "an operand is a register or a constant" {
  (machine, event) =
    after(Instruction { action: :compute(:subtract, 2), left: :register(1), right: :constant(3) })
  expect machine.registers[2] == 4 and machine.pc == 1 and event == :quiet
  expect after(Instruction { action: :output, left: :register(1) }).1 == :output(7)
}

test "loads and stores add their offset, and crash outside the memory" {
  back_six = u32.wrap(-6)
  expect after(Instruction { action: :load(2, back_six), left: :register(1) }).0.registers[2] == 20
  expect after(Instruction { action: :store(1), right: :register(1) }).0.memory == [10, 7]
  expect after(Instruction { action: each(Action.load(2, 2), Action.store(2)) }).1
    == :crash(:bad_address(2))
}

test "a branch is taken only if its condition holds" {
  expect after(Instruction { action: :branch(:equal, 2) }).0.pc == 2
  expect after(Instruction { action: :branch(:unequal, 2) }).0.pc == 1
}

test "a call leaves its return address" {
  (machine, _) = after(Instruction { action: :call(15), left: :constant(2) })
  expect machine.pc == 2 and machine.registers[15] == 1
}

test "a jump may go to the end of the code, and no further" {
  expect after(Instruction { action: :jump, left: :constant(3) }).0.pc == 3
  action = each(Action.jump, Action.call(0), Action.branch(:unequal, 4))
  expect after(Instruction { action, left: :constant(4) }).1 == :crash(:bad_jump(4))
}
