import ./assembler

const source = """
  a: b:  .word 1, 2
  doubt:
  code:  out 1
         .space 1
  empty: .space 0
  c:     .word 4, c
  """

// Returns the program's data, once these settings have been applied.
fn data_with(settings: Str) -> List<Word> {
  var assembly = assembler.assemble(source)
  apply(edit assembly.program.memory, assembly.labels, settings.words().map(text => parse(text)))
  assembly.program.memory
}

// Returns the error's message, or "" if there's none.
fn refusal(settings: Str) -> Text {
  _ = data_with(settings) catch Mistake(mistake) { return mistake.message }
  ""
}

test "a setting replaces words from its label on, and leaves the others as declared" {
  expect data_with("") == [1, 2, 0, 4, 3]
  expect data_with("a=9") == [9, 2, 0, 4, 3]
  expect data_with("c=0x1F b=-1,0b11,7") == [0xffff_ffff, 3, 7, 31, 3]
  expect data_with("c=4294967295,-2147483648") == [1, 2, 0, 0xffff_ffff, 0x8000_0000]
}

test "a setting is a label and one or more numbers" {
  text = each("a", "=1")
  expect refusal(text) == "expected a setting such as label=1,2, not '{text}'"
}

test "a setting's numbers are written as in a program, and can't be labels" {
  number = each("", "c", "r1", "4294967296", "-2147483649", "+1", "1=2", "0x")
  text = each("a={number}", "a=1,{number}", "a={number},1")
  expect refusal(text) == "{text}: expected a 32-bit number, not '{number}'"
}

test "a setting's label has to name data" {
  expect refusal("d=1") == "d=1: 'd' isn't defined"
  expect refusal("code=1").starts_with("code=1: 'code' names code, not data")
  expect refusal("doubt=1").starts_with("doubt=1: 'doubt' could mark the end of the data or name")
}

test "a setting has to fit before the next labeled data, or the data's end" {
  expect refusal("a=1,2,3,4") == "a=1,2,3,4: 'a' has room for 3 words, not 4"
  expect refusal("c=1,2,3") == "c=1,2,3: 'c' has room for 2 words, not 3"
  expect refusal("empty=1") == "empty=1: 'empty' has room for 0 words, not 1"
}

test "a word can't be set twice, even by another name or to the same value" {
  second = each("a=1", "b=1", "b=5,6")
  expect refusal("a=1 c=2 {second}") == "{second}: this line has already set that word"
}
