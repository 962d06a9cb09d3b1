// Returns the error as its line and message, or "" if there's none.
fn refusal(source: Str) -> Text {
  _ = parse(source) catch error { return "{error.line_number}: {error.message}" }
  ""
}

test "each line has a file, and a count that's 1 by default" {
  expect parse("a.asm\n \t../b.asm \t x50\t\nx3 x1000000000\n- x007") == [
    Entry { line_number: 1, file: "a.asm", count: 1 },
    Entry { line_number: 2, file: "../b.asm", count: 50 },
    Entry { line_number: 3, file: "x3", count: 1_000_000_000 },
    Entry { line_number: 4, file: "-", count: 7 },
  ]
}

test "comments and blank lines are skipped but counted, however they end" {
  ending = each("\n", "\r\n", "\r")
  expect parse("; cruise{ending}a; x2{ending} {ending}{ending}b x3 ; x4{ending}")
    == [Entry { line_number: 2, file: "a" }, Entry { line_number: 5, file: "b", count: 3 }]
}

test "a count is decimal, from 1 to 1,000,000,000" {
  field = each("x0", "x1000000001", "x99999999999999999999", "x", "x-1", "x+1", "x0x10", "x1,000")
  expect refusal("a\nb {field}")
    == "2: expected a count from x1 to x1000000000, or a setting, not '{field}'"
}

test "settings come after the file and any count" {
  (first, second) = (setting.parse("x2=5"), setting.parse("b=1,2"))
  expect parse("a=1 x2=5\tb=1,2\na x3 x2=5;b=1") == [
    Entry { line_number: 1, file: "a=1", settings: [first, second] },
    Entry { line_number: 2, file: "a", count: 3, settings: [first] },
  ]
  expect refusal(each("a b=1 x2", "a x1 x2")) == "1: expected a setting such as label=1,2, not 'x2'"
  expect refusal("a b=1, 2") == "1: b=1,: expected a 32-bit number, not ''"
}

test "any text is read or refused, without a panic" (text: Text) { _ = refusal("a {text}") }
