// The command's input and output.
import io
import ./failure { Failure }

// Reads standard input if there's no path.
internal fn read_source(path: Path?) -> Text {
  bytes = io.reader_or_stdin(path).read_all() catch error { fail Failure.read_failed("{error}") }
  bytes.utf8_lossy().trim_prefix("\u{feff}")
}

internal fn print(text: Str) {
  io.with_stdout(add => add(text)) catch error {
    fail Failure.write_failed("the output is incomplete: {error}")
  }
}
