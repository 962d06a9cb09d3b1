// Reads the text of a mission, which has a run on each line. README.md describes the format.
import ./assembler

const max_count = 1_000_000_000

// How many times a run happens.
pub type RunCount = Int where 1 <= it <= max_count

// A line that has a run. `file` is its program's, as written.
pub data Entry { line_number: Int, file: Text, count: RunCount = 1 }

pub data Error { line_number: Int, message: Text }

pub fn parse(source: Str) -> List<Entry> {
  var entries = List<Entry>()
  for index, line in assembler.split_lines(source) {
    fields = assembler.without_comment(line).words().list()
    if not fields.is_empty() { entries.push(parse_entry(index + 1, fields)) }
  }

  entries
}

fn parse_entry(line_number: Int, fields: [Str]) -> Entry {
  var entry = Entry { line_number, file: fields[0] }
  for at, field in fields[1..] {
    if at > 0 {
      fail Error { line_number, message: "expected nothing more, not '{field}'" }
    }

    entry.count = parse_count(field) else fail Error {
      line_number,
      message: "expected a count from x1 to x{max_count}, not '{field}'",
    }
  }

  entry
}

fn parse_count(field: Str) -> RunCount? {
  RunCount.of(try (try field.strip_prefix("x")).parse_digits(10))
}
