// Reads the small pieces that programs and missions are written in: lines, numbers and names.
import ./alu { Word }
import ./machine { Register }

pub data Error { line_number: Int, message: Text }

// An Error whose line isn't known yet.
pub data Mistake { message: Text }

pub fn Mistake.on_line(self, line_number: Int) -> Error { Error { line_number, message: @message } }

// `lines` takes away each LF and CR LF, so any CR that's left is a line ending of its own.
pub fn split_lines(source: Str) -> List<Str> {
  var lines = List<Str>()
  for stretch in source.lines() {
    for line in stretch.split('\r') { lines.push(line) }
  }

  lines
}

pub fn without_comment(line: Str) -> Str { line.cut(';').0.trim() }

// A negative number is stored in two's complement.
pub fn parse_number(text: Str) -> Word? {
  digits = text.strip_prefix("-") else return parse_natural(text)
  magnitude = try parse_natural(digits)
  if magnitude > alu.sign_bit { none } else { 0 -% magnitude }
}

pub fn parse_natural(text: Str) -> Word? {
  if text.strip_prefix("0x") is some(digits) { return Word.of(try digits.parse_digits(16)) }
  if text.strip_prefix("0b") is some(digits) { return Word.of(try digits.parse_digits(2)) }
  Word.of(try text.parse_digits(10))
}

pub fn parse_register(text: Str) -> Register? {
  Register.of(try (try text.strip_prefix("r")).parse_digits(10))
}

// This includes r16, so that it's reported as a bad register and not as a missing label.
pub fn looks_like_register(text: Str) -> Bool {
  text.size > 1 and text[0] == 'r' and text.bytes[1..].all(byte => byte.is_digit())
}

pub fn is_label(text: Str) -> Bool {
  not text.is_empty()
    and not text[0].is_digit()
    and text.bytes.all(byte => byte.is_letter() or byte.is_digit() or byte == '_')
    and not looks_like_register(text)
}
