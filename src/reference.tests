// A slow, plain processor that runs assembly text as README.md describes it. It's for comparing
// with the real one, so it must share no code with the assembler, the machine or the ALU.

const modulus = 1 << 32

// `labels` has the address of each label, in the code or in the data.
type Processor {
  code: List<List<Text>> = [],
  labels: Map<Text, Int> = Map(),
  memory: List<Int> = [],
  registers: List<Int> = List.filled(16, 0),
  pc: Int = 0,
  outputs: List<Int> = [],
}

pub data Behavior { length: Int, outputs: List<Int> }

// The program has to be well formed, and to stop without a crash. Its data has to be numbers, and
// only its instructions can have labels.
pub fn run(source: Str) -> Behavior {
  var processor = load(source), length = 0
  while processor.pc < processor.code.size {
    processor.step()
    length += 1
  }

  Behavior { length, outputs: processor.outputs }
}

fn load(source: Str) -> Processor {
  var processor = Processor {}
  for line in source.split_in(ascii_set("\r\n")) {
    var words = List<Text>()
    for word in line.replace(",", " ").words() {
      if word.strip_suffix(":") is some(label) {
        processor.labels[label] = processor.code.size
      } else {
        words.push(word)
      }
    }

    if words.is_empty() { continue }
    if words[0] == ".word" {
      for word in words[1..] { processor.memory.push(number(word)) }
    } else {
      processor.code.push(words)
    }
  }

  processor
}

fn Processor.step(edit self) {
  words = copy @code[@pc]
  @pc += 1
  match words[..] {
    ["halt"] => @pc = @code.size
    ["out", a] => @outputs.push(@value(a))
    ["jmp", a] => @pc = @value(a)
    ["mov", d, a] => @registers[register(d)] = @value(a)
    ["call", d, a] => (@registers[register(d)], @pc) = (@pc, @value(a))
    ["load", d, place] => @registers[register(d)] = @memory[@address(place)]
    ["store", b, place] => @memory[@address(place)] = @value(b)
    [name, a, b, label] if name.starts_with("b") => {
      if is_taken(name, @value(a), @value(b)) { @pc = @value(label) }
    }
    [name, d, a, b] =>
      @registers[register(d)] = compute(name, @value(a), @value(b)).floor_mod(modulus)
    else => panic("not an instruction")
  }
}

// The answer may be outside the range of a word.
fn compute(name: Str, a: Int, b: Int) -> Int {
  scale = 2.pow(b % 32)
  match name {
    "add" => a + b
    "sub" => a - b
    "mul" => Int(i128(a) * b % modulus)
    "div" => if b == 0 { -1 } else { a / b }
    "rem" => if b == 0 { a } else { a % b }
    "and" => a & b
    "or" => a | b
    "xor" => a ^ b
    "shl" => a * scale
    "shr" => a / scale
    "sar" => signed(a).floor_div(scale)
    else => panic("not an operation")
  }
}

fn is_taken(name: Str, a: Int, b: Int) -> Bool {
  match name {
    "beq" => a == b
    "bne" => a != b
    "blt" => signed(a) < signed(b)
    "bge" => signed(a) >= signed(b)
    "bltu" => a < b
    "bgeu" => a >= b
    else => panic("not a branch")
  }
}

fn signed(word: Int) -> Int {
  if word < modulus / 2 { word } else { word - modulus }
}

fn Processor.address(self, place: Str) -> Int {
  inside = place.trim_prefix("[").trim_suffix("]")

  // A minus sign at the start belongs to the base.
  at = 1 + (inside.bytes[1..].find_where(byte => byte is '+' | '-') else return @value(inside))
  offset = @value(inside[at + 1..])
  (@value(inside[..at]) + if inside[at] == '+' { offset } else { -offset }).floor_mod(modulus)
}

fn Processor.value(self, operand: Str) -> Int {
  if @labels.get(operand) is some(address) { return address }
  if operand.starts_with("r") { @registers[register(operand)] } else { number(operand) }
}

fn register(name: Str) -> Int { name[1..].to_int() else panic("not a register") }

fn number(text: Str) -> Int {
  parsed = if text.strip_prefix("0x") is some(digits) {
    digits.parse_digits(16)
  } else {
    text.to_int()
  }

  (parsed else panic("not a number")).floor_mod(modulus)
}
