// What the command's tests share. They run the real main on a simulated machine.
import server/scenarios { CommandResult }
import ../examples
import ../main
import ../report

// The machine has nibble.asm and countdown.asm, and then `files`, each a name and its text.
pub fn with_tool(files: [(Text, Text)] = [], scene: fn()) {
  var all: List<(Text, Text)> = [
    ("nibble.asm", examples.nibble),
    ("countdown.asm", examples.countdown),
  ]
  all.extend(files)
  scenarios.run(main.main, autostart: false, files: all.map(x => (x.0[..], x.1.bytes)), scene)
}

// Returns the report's lines, with single spaces between their columns.
pub fn lines_of(result: CommandResult) -> List<Text> { report.single_spaced_lines(result.stdout) }

pub fn refused(exit_code: u8, message: Str) -> CommandResult {
  CommandResult { exit_code, stderr: "mattered: {message}\n" }
}

// A value for --protect. A generated program uses seven registers, so this reaches past them all.
pub type ShieldLimit = Int where 0 <= it <= 8

// `summary` is how the "Protect" line starts.
pub data Choice { registers: List<Int>, summary: Text }

// What README.md says that --protect chooses, worked out apart from the code that does it.
pub fn expected_choice(scores: [Int], limit: ShieldLimit) -> Choice {
  ranked = List.filled_by(16, register => register).sorted_by(register => -scores[register])
  registers = ranked.first_items(limit).filter(register => scores[register] > 0)
  names = if limit == 0 { "nothing" } else { registers.map(register => "r{register}").join(", ") }
  covered = registers.sum(register => scores[register]).with_commas()
  summary = "Protect {names}. That covers {covered} of {scores.sum().with_commas()} "
  Choice { registers, summary }
}
