import ./assembler { assemble, behavior, refusal }

// The error for a label in doubt.
pub fn doubt_about(label: Str) -> Text {
  "'{label}' could mark the end of the data or name code; write '{label}: .space 0' for the end of "
    + "the data, or put the label on its instruction's line for code"
}

test "a label at the end of the code that names the data after it isn't a branch's target" {
  expect refusal(".word 7, 8\nmov r1, 3\nbeq r1, 3, done\nout 111\nout 222\ndone:\nt: .word 1")
    == "3: 'done' names data, not code; a label names whatever comes after it"
}

test "a label that stands alone at the end of the data isn't an address" {
  expect refusal("t: .word 5, 6, 7\nt_end:\nload r1, [t_end-1]\nout r1")
    == "3: {doubt_about("t_end")}"
  expect refusal("load r1, [t_end-1]\nout r1\nt: .word 5, 6, 7\nt_end:")
    == "1: {doubt_about("t_end")}"
}

test "being a target doesn't make a label in doubt a number" {
  expect refusal(".word 1\nx:\nbltu r1, x, x") == "3: {doubt_about("x")}"
  expect refusal(".word 1\nx:\njmp x\nout x") == "4: {doubt_about("x")}"
}

test "a label that stands alone between code and data names the data, even for a later jump" {
  source = ".word 7, 8\nmov r1, done\njmp r1\nout 111\nhalt\ndone:\n.word 1"
  expect behavior(source).outputs == [111]
}

test "a target has to name code and an address data, but a value may name either" {
  (named, rest) = each(
    ("code", "halt\nx:\nhalt"),
    ("code", ".word 0\nx: halt"),
    ("code", ".word 0\nhalt\nx:"),
    ("data", "x:\n.word 0"),
    ("data", "x: y:\n.space 1\nhalt"),
  )
  (wanted, uses) = each(
    ("code", "jmp x|call r1, x|beq r1, 0, x|bgeu r1, 0, x"),
    ("data", "load r1, [x]|load r1, [x+1]|load r1, [x-1]|load r1, [r2+x]|load r1, [r2-x]"),
    ("data", "store 0, [x]|store 0, [x+1]|store 0, [x-1]|store 0, [r2+x]|store 0, [r2-x]"),
    (named, "mov r1, x|add r1, x, x|out x|store x, [r1]|bltu x, x, 0|.word x"),
  )
  for line in uses.split('|') {
    expect refusal("{line}\n{rest}")
      == if named == wanted {
        ""
      } else {
        "1: 'x' names {named}, not {wanted}; a label names whatever comes after it"
      }
  }
}

// The kinds of line that may stand around a label. `words` is none for a line that isn't data.
table Line            | text: Str        | instructions: Int | words: Int? {
  blank               | ""               | 0                 | none
  comment             | "  ; out 1"      | 0                 | none
  label               | "NAME:"          | 0                 | none
  instruction         | "out 1"          | 1                 | none
  labeled_instruction | "NAME: halt"     | 1                 | none
  word                | ".word 7, 8"     | 0                 | 2
  labeled_space       | "NAME: .space 3" | 0                 | 3
  empty_space         | ".space 0"       | 0                 | 0
}

fn Line.is_data(self) -> Bool { @words is not none }
fn Line.is_statement(self) -> Bool { @is_data() or @instructions > 0 }

type Lines = List<Line> where it.size <= 5
type Meaning = code(Int) | data(Int) | in_doubt(Int)

// What README.md says of a label that's on lines[at].
fn meaning(lines: [Line], at: Int) -> Meaning {
  above = lines[..at]
  next = lines[at..].first_where(line => line.is_statement())
  if next?.is_data() == true { return :data(above.sum(line => line.words else 0)) }

  address = above.sum(line => line.instructions)
  follows_data = above.last_where(line => line.is_statement())?.is_data() == true
  if follows_data and not lines[at].is_statement() { :in_doubt(address) } else { :code(address) }
}

const targets: List<Text> = ["jmp x", "call r1, x", "beq r1, 0, x", "bgeu r1, 0, x"]

const addresses: List<Text> = [
  "load r1, [x]", "load r1, [x-1]", "load r1, [r2+x]", "store 0, [r2-x]",
]

const values: List<Text> = [
  "mov r1, x", "add r1, r1, x", "sub r1, x, x", "out x", "store x, [r1]", "bltu x, r1, 0",
  "bltu r1, x, 0", ".word x, 1", ".word 1, x",
]

// Returns the address that x stands for in this use, or fails as the assembler should.
fn Meaning.address_in(self, use: Str) -> Int {
  hint = "a label names whatever comes after it"
  match self {
    :code(_) if addresses.has(use) => fail Mistake { message: "'x' names code, not data; {hint}" }
    :data(_) if targets.has(use) => fail Mistake { message: "'x' names data, not code; {hint}" }
    :in_doubt(_) if not targets.has(use) => fail Mistake { message: doubt_about("x") }
    :code(address) | :data(address) | :in_doubt(address) => address
  }
}

// Writes out the lines, with the label x at the start of one, and `use` in place of one's text.
fn source_of(lines: [Line], label_at: Int, use_at: Int, use: Str) -> Text {
  var texts = List.filled_by(lines.size, at => lines[at].text.replace("NAME", "l{at}"))
  texts[use_at] = use
  texts[label_at] = "x: {texts[label_at]}"
  texts.join("\n")
}

test "wherever a label and its use stand, it's the right address or it's refused" (others: Lines) {
  for use in targets + addresses + values {
    for use_at in 0..=others.size {
      var lines = copy others
      lines.insert(use_at, if use.starts_with(".word") { :word } else { :instruction })
      for label_at in 0..lines.size {
        source = source_of(lines, label_at, use_at, use)
        address = meaning(lines, label_at).address_in(use) catch mistake {
          expect refusal(source) == "{use_at + 1}: {mistake.message}"
          continue
        }

        with_number = source_of(lines, label_at, use_at, use.replace("x", "{address}"))
        expect assemble(source).program == assemble(with_number).program
      }
    }
  }
}

test "a label's span goes past code and unlabeled data, and ends at any labeled data" {
  source = """
    a: b:  .word 1, 2
    doubt:
    code:  out 1
           .space 3
    empty: .space 0
    alone:
           .word 4
    end:   .space 0
    """
  labels = assemble(source).labels
  (label, start, size) =
    each(("a", 0, 5), ("b", 0, 5), ("empty", 5, 0), ("alone", 5, 1), ("end", 6, 0))
  expect labels.span(label) == Span { start: Word(start), size: Word(size) }
  expect labels.span("doubt") fails Mistake { message: doubt_about("doubt") }
  expect labels.span("code") fails Mistake { .. }
  expect labels.span("5") fails Mistake { message: "'5' isn't defined" }
}

// How many words of data there are from lines[at] on, before the next data that has a label.
fn room_from(lines: [Line], at: Int) -> Int {
  var room: Int? = none, is_labeled = false
  for line in lines[at..] {
    if line.text.starts_with("NAME") { is_labeled = true }
    if line.words is some(words) {
      if is_labeled and room is not none { break }
      room = (room else 0) + words
    }

    if line.is_statement() { is_labeled = false }
  }

  room else panic("the label should name data")
}

test "wherever a label stands, it has the right span or it's refused" (lines: Lines) {
  for at, line in lines {
    source = source_of(lines, label_at: at, use_at: at, line.text.replace("NAME", "l{at}"))
    labels = assemble(source).labels
    address = meaning(lines, at).address_in(addresses[0]) catch mistake {
      expect labels.span("x") fails Mistake { message: mistake.message }
      continue
    }

    expect labels.span("x") == Span { start: Word(address), size: Word(room_from(lines, at)) }
  }
}
