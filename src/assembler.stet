// Turns assembly text into a Program. README.md describes the language.
import ./alu { Word }
import ./encoding
import ./labels { Labels }
import ./layout { Statement, instruction_count, lay_out }
import ./machine { Program }

// Where an instruction came from, and how it was written.
pub data Origin { line_number: Int, text: Text }

// There's one origin for each instruction.
pub data Assembly { program: Program, origins: List<Origin>, labels: Labels = Labels() }

pub fn assemble(source: Str) -> Assembly {
  claim if succeeds { result.origins.size == result.program.code.size }

  // The address that `halt` jumps to is the one at which the program stops.
  claim if succeeds {
    every encoding.encode(_, _, end) returned _ { end == result.program.code.size }
  }

  layout = lay_out(source)
  var assembly = Assembly { program: Program { code: [], memory: [] }, origins: [] }
  for at, statement in layout.statements {
    invariant assembly.program.code.size == instruction_count(layout.statements[..at])
    invariant every encoding.encode(_, _, end) returned _ { end == layout.code_size }

    assembly.add(statement, layout.labels, end: Word(layout.code_size)) catch mistake {
      fail mistake.on_line(statement.line_number)
    }
  }

  assembly.labels = take layout.labels
  assembly
}

fn Assembly.add(edit self, statement: Statement, labels: Labels, end: Word) {
  match statement.mnemonic {
    ".word" => for value in statement.operands {
      @program.memory.push(encoding.constant(labels, value))
    }
    ".space" => @program.memory.grow_by(statement.data_size(), 0)
    else => {
      @program.code.push(encoding.encode(statement, labels, end))
      text = statement.text.words().list().join(" ")
      @origins.push(Origin { line_number: statement.line_number, text })
    }
  }
}
