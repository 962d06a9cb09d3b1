// Reads the text of a mission, which has a run on each line. README.md describes the format.
import ./setting { Setting }
import ./syntax { Mistake }

const max_count = 1_000_000_000

// How many times a run happens.
pub type RunCount = Int where 1 <= it <= max_count

// A line that has a run. `file` is its program's, as written.
pub data Entry { line_number: Int, file: Text, count: RunCount = 1, settings: List<Setting> = [] }

pub fn parse(source: Str) -> List<Entry> {
  var entries = List<Entry>()
  for index, line in syntax.split_lines(source) {
    fields = syntax.without_comment(line).words().list()
    if fields.is_empty() { continue }
    entry = parse_entry(index + 1, fields) catch mistake { fail mistake.on_line(index + 1) }
    entries.push(entry)
  }

  entries
}

fn parse_entry(line_number: Int, fields: [Str]) -> Entry {
  var entry = Entry { line_number, file: fields[0] }
  for at, field in fields[1..] {
    // A label may start with an x too, as in `x2=5`.
    if at == 0 and not field.has('=') {
      entry.count = parse_count(field) else fail Mistake {
        message: "expected a count from x1 to x{max_count}, or a setting, not '{field}'",
      }
    } else {
      entry.settings.push(setting.parse(field))
    }
  }

  entry
}

fn parse_count(field: Str) -> RunCount? {
  RunCount.of(try (try field.strip_prefix("x")).parse_digits(10))
}
