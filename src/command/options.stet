// The command line.
import cli
import system
import ../cover { Percent }

pub const default_shields = 4

type Count = Int where it >= 0, "can't be negative"

const samples_option = "--samples"
const max_samples = 1_000_000

type SampleCount = Int where 0 <= it <= max_samples

// A message on SampleCount's `where` wouldn't do, since cli refuses a number that's too long for an
// Int before it gets that far. Its error only tells the option by name.
fn with_sample_limit(take error: cli.Error) -> cli.Error {
  if error.reason is not :invalid or "{error.name}" != samples_option { return error }
  limit = max_samples.with_commas()
  invalid("{samples_option}: can't be negative or more than {limit}")
}

// Finds how long each register bit of a program was vulnerable, and which registers to protect.
pub data Options {
  program: cli.FileOrDash,
  mission: Bool,  // the file is a mission, with a run on each line: PROGRAM [xN] [LABEL=1,2]...
  protect: Count?,  // how many registers can be shielded (4 by default)
  cover: Percent?,  // in place of -p, take the highest scores first to cover P% of every run
  samples: SampleCount = 100,  // at how many moments to flip a harmless bit and a vulnerable one
  seed: Int = 1,  // another seed draws other samples
  bits: Bool,  // list the time of each bit
  trace: Count = 0,  // list the vulnerable bits in this many cycles
  from: Count = 0,  // the first cycle to trace
  outputs: Bool,  // list all of the program's outputs
  max_cycles: Count = 100_000_000,  // give up on a program that runs for longer
} where protect is none or cover is none, "--cover can't be used with -p or --protect"

Options is cli.Cli {
  program as "PROGRAM", protect as "-p --protect", cover as "--cover P", samples as samples_option
}

pub fn read_options() -> Options {
  cli.read<Options>("mattered", reject_repeats: true) catch error { fail with_sample_limit(error) }
}

// The error for a bad option, which points to --help.
pub fn invalid(message: Str) -> cli.Error { cli.invalid("mattered", system.unquoted_line(message)) }
