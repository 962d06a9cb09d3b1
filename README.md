# mattered

Radiation can flip a bit in a processor's register, and a planetary mission can afford to shield only
some of its registers. This command tells you which ones most deserve it.

You give it a program for a small invented processor. It runs the program once, and then walks the
run backward to find the bits that could have affected an output, an address or a branch. It scores
each register, chooses the ones to shield, and checks a sample of its verdicts by flipping real bits.
It can also choose one set of shields for a whole [mission](#missions) of many runs.

## Choosing shields for a program

Build the command, and give it a program and the number of registers that you can shield. The
program is a text file in [the processor's assembly language](#the-processor), or `-` for standard
input. Here and below, a line of three dots stands for lines that are left out.

    $ stet build -o mattered
    $ ./mattered examples/telemetry.asm --protect 3
    The run took 114 cycles and gave 10 outputs: 125 129 146 164 176 159 138 121 ...

    Bit-cycles for each register, and the tenths of the run for which each bit was vulnerable
    (. is never, 0 is under a tenth, and # is always):

    register  vulnerable  harmless  share  31.......23.......15.......7......0
    r0                 0     3,648   0.0%  ........ ........ ........ ........
    r1             3,296       352  90.3%  99999999 99999999 99999999 99999999  protect
    r2             2,280     1,368  62.5%  77777777 77777777 77778776 4444....  protect
    r3             1,776     1,872  48.6%  00000000 00000000 99999999 99999999  protect
    r4               492     3,156  13.4%  11111111 11111111 11112222 2222....
    r5               144     3,504   3.9%  ........ ........ ........ 11111111
    r6               576     3,072  15.7%  00000000 00000000 22222222 22222222
    ...
    r15            1,440     2,208  39.4%  33333333 33333333 33333333 33333333

    Protect r1, r2, r3. That covers 7,352 of 10,004 vulnerable bit-cycles (73.4%).

    Checked by flipping one bit in each of 198 reruns:

    marked      flips  unchanged  wrong output  crashed  overran
    harmless      100        100             0        0        0
    vulnerable     98         16            67       15        0

A *bit-cycle* is one bit for one cycle, and a register's *score* is the number of its bit-cycles that
were vulnerable. The "Protect" line is the answer: here r1, r2 and r3 have the highest scores. Of
registers with the same score, the lowest number is chosen first. The last table shows what happened
when the program was run again with one bit flipped.

*Harmless* is a promise that a flip there can't change the output. *Vulnerable* means that a flip
might do harm, so a score is an upper bound, and some registers' bounds are looser than others'. Both
words are about this one run, with the data that it had.

To see when each bit mattered, trace some cycles. Here only 8 bits of r1 reach the output:

    $ printf 'mov r1, 0xabcd\nshr r2, r1, 4\nand r2, r2, 0xff\nout r2\n' | ./mattered - --trace 4
    ...
    cycle  line  instruction       vulnerable bits
        0     1  mov r1, 0xabcd
        1     2  shr r2, r1, 4     r1=00000ff0
        2     3  and r2, r2, 0xff  r2=000000ff
        3     4  out r2            r2=ffffffff
    ...

### Options

| Option | What it does | Default |
|-|-|-|
| `-p N`, `--protect N` | Shields at most N registers | 4 |
| `--cover P` | In place of `--protect`, takes the highest scores first until P% of every run is [covered](#covering-a-share) | |
| `--mission` | Reads the file as a [mission](#missions) | |
| `--samples N` | Flips a harmless bit and a vulnerable one at each of N random moments. N is at most 1,000,000 | 100 |
| `--seed N` | Draws other samples | 1 |
| `--bits` | Lists the vulnerable and harmless cycles of all 512 bits | |
| `--trace N`, `--from C` | Lists the vulnerable bits in N cycles, starting at cycle C | from 0 |
| `--outputs` | Lists all of the program's outputs, and not just the first 8 | |
| `--max-cycles N` | Gives up on a longer run | 100,000,000 |

An option that takes a value is a bad option if it's given twice, even with the same value, or once as
`-p` and once as `--protect`. One that takes no value may be repeated.

### Exit codes

| Code | When |
|-|-|
| 1 | The program is malformed, has no instruction, crashes or runs too long, or a mission breaks its rules |
| 2 | An option is bad, or a file can't be read |
| 3 | The report couldn't be written |
| 4 | A flip that was marked harmless did harm |
| 102 | Memory ran out |
| 141 | The output is a pipe that closed |

## Missions

With `--mission`, the file (or `-`) has a run on each line, and the shields are chosen for them all:

    $ cat examples/surface.txt
    ; one hour on the surface
    telemetry.asm x50
    telemetry.asm x10 readings=0xfff,0xffe   ; at noon
    crc.asm x40
    crc.asm length=2 command=0x47,0x4f
    $ ./mattered --mission examples/surface.txt
    Line 2 (telemetry.asm x50): The run took 114 cycles and gave 10 outputs: 125 129 146 164 176 159 138 121 ...
    Line 3 (telemetry.asm x10): The run took 110 cycles and gave 10 outputs: 255 255 146 164 176 159 138 121 ...
    Line 4 (crc.asm x40): The run took 203 cycles and gave 1 output: 15941
    Line 5 (crc.asm x1): The run took 108 cycles and gave 1 output: 12415
    The mission takes 15,028 cycles.
    ...
    Protect r7, r8, r11, r1. That covers 939,520 of 1,523,750 vulnerable bit-cycles (61.6%).
    Line 2: 32.9% covered.
    Line 3: 31.6% covered.
    Line 4: 80.4% covered.
    Line 5: 82.2% covered.

    Checked by flipping one bit in each of 796 reruns:
    ...

Comments, blank lines and line endings are as in a program. Spaces or tabs separate a line's fields:

1. First comes a program's file, relative to the mission's folder, or for `-`, to the current one. It
   may be outside that folder, so a mission can name any file that you can read.
2. Next may come `xN`, which says how many times the run happens. It's emulated only once.
3. Last come any settings, such as `label=1,2`. Each replaces words of data before the run, from that
   label on, with numbers that are written as in a program. The label has to name data, and the numbers
   have to fit before the next labeled `.word` or `.space`, or the data's end. Code doesn't end that
   room, so a number too many can replace unlabeled data beyond some code. A line can't set a word twice.

A mission has at least one run, and every run starts afresh. An error about a line begins with the
mission's file and line, as in `m.txt:2:`.

The table of registers, `--bits` and the choice count each run as often as it happens. After the
choice comes the share of each run's own vulnerable bit-cycles that it covers. `--outputs`,
`--max-cycles`, `--samples` and `--seed` apply to each line's run as if it were alone, and the last
table adds up all the flips. `--trace` needs a mission of one run, with any count.

## Covering a share

`--cover P` takes the highest scores first, up to all sixteen registers, until they cover at least P%
of each run's own vulnerable bit-cycles. In a mission, that's every line's run, whatever its count:

    $ ./mattered --mission examples/surface.txt --cover 60
    ...
    Protect r7, r8, r11, r1, r2, r9, r3. That covers 1,314,120 of 1,523,750 vulnerable bit-cycles (86.2%).
    Line 2: 73.4% covered.
    Line 3: 74.4% covered.
    Line 4: 94.4% covered.
    Line 5: 96.6% covered.
    ...

P is a whole number from 1 to 100. Any other P is a bad option, and so is `--cover` with `-p` or
`--protect`. Exactly P% is enough, so 66.6% meets `--cover 66` and not `--cover 67`. A run with nothing
vulnerable is always covered. The rest of the report is as it would be without the option.

**P is a share of an upper bound, so less of the real harm may be covered.** Vulnerable bit-cycles
include some in which a flip would change nothing, and the chosen registers may have more of those
than the others do.

As always, no unprotected register has a higher score than a chosen one. So if a rare run needs a
register with a low total, all those above it are shielded too, even if every run could reach its
share without them. Among registers with the same score, it takes the fewest that will do, and then
the lowest numbers.

## The processor

It has 16 registers of 32 bits, `r0` to `r15`, which start at 0. Each instruction takes one cycle.
Below, `d` is a register, and `a` and `b` are registers or constants. A constant is a label or a
number, such as `12`, `-1`, `0xff` or `0b101`.

| Write | To |
|-|-|
| `mov d, a` | Copy |
| `add d, a, b`, and `sub`, `mul` | Do arithmetic that wraps around |
| `div d, a, b`, and `rem` | Divide, unsigned. By zero, `div` gives all ones and `rem` gives a |
| `and d, a, b`, and `or`, `xor` | Combine bits. If a mask is in a register, write it as b |
| `shl d, a, b`, and `shr`, `sar` | Shift by the low five bits of b. `sar` keeps the sign |
| `load d, [a]`, `store b, [a]` | Use a word of data. The address may also be `[a+constant]` or `[a-constant]` |
| `beq a, b, label`, and `bne`, `blt`, `bge`, `bltu`, `bgeu` | Branch. `blt` and `bge` are signed |
| `jmp a`, `call d, a` | Jump. `call` leaves its return address in d, so `jmp d` returns |
| `out a` | Output a word, which is printed unsigned |
| `halt` | Stop, as running past the last instruction does too |
| `.word 1, 2, 3`, `.space 100` | Declare data: these words, or this many zeros |
| `name:` | Label the next instruction or data |
| `; text` | Comment, to the end of the line |

If a constant, as a 32-bit word, is a power of two from 1 to 0x80000000, then `rem` by it counts
exactly as `and` with one less. `div` by it counts as the matching `shr`, and `mul` with it, on either
side, as the matching `shl`. A trace still shows the instruction as written. This doesn't apply to a
constant that's being divided, or to a power of two in a register.

A line ends with LF, CR LF or a CR alone, in any mixture. CR LF is one ending.

A program needs at least one instruction, which may be `halt`. Comments, labels and data don't count.

Code and data have separate memories, addressed by word. The data memory is just what the program
declares, and an address outside it is a crash.

### Labels

A label names whatever comes after it, or the end of the code if nothing does. One that's the target
of a branch, `jmp` or `call` has to name code, and one in brackets has to name data. Anywhere else, a
label is just a number, unless it's in doubt, as below.

To mark the end of a table, put the label on `.space 0`:

    tab:     .word 5, 6, 7
    tab_end: .space 0
             mov  r1, tab
    loop:    load r2, [r1]
             add  r3, r3, r2
             add  r1, r1, 1
             bltu r1, tab_end, loop
             out  r3

Without the `.space 0`, `tab_end` could end the data or start the code. A label is *in doubt* if its
line has no instruction or data, the last statement before it is `.word` or `.space`, and the next is
an instruction, or there's none. Blank lines, comments and other labels aren't statements. Such a
label may be unused, or be the target of a branch, `jmp` or `call`, where it names code. Using it as
a value, in brackets or in a `.word` is an error. If you mean the code, put the label on its
instruction's line.

There's no such check the other way around. A label that stands alone between code and data names
the data, even if its value is later jumped to through a register. That jump takes the data's address
for one in the code, with no warning.

## What's proved

The proofs are about the processor as src/machine.stet and src/alu.stet define it. They start from the
program, mission and options as they were read, and end with the times and the choice that the report
is given. They cover the calls that return, so they don't rule out a panic or running out of memory.
Whatever isn't in this section is at most [tested](#whats-only-tested).

### The analysis

- **The recorded run is the real one.** Its cycles and outputs are those that the program gives,
  from its start until it stops. A program is only said to crash in the cycle in which it does, and
  to run too long if it reaches the limit without a crash (`record` in src/recording.stet).
- **Flipping harmless bits never changes the output.** Take any program that runs to its end, and any
  cycle, and flip one or many of the bits that the backward walk marks harmless then. The program
  gives the recorded outputs in the same cycles, doesn't crash, and stops at the same time
  (`harmless_bits_change_nothing` in src/liveness.stet).
- **Overwritten values and masked bits are harmless.** A register is harmless from any moment after
  which nothing reads it until it's overwritten or the run ends. If it's only read by `and` or `or`
  with a mask on the right, the bits that every such mask removes are harmless
  (`overwritten_value_is_harmless` and `masked_bits_are_harmless` in src/liveness.stet).
- **The times add up.** A bit's vulnerable time is the number of cycles before which the walk marks it
  vulnerable, and its harmless time is the rest of the run (`measure` in src/exposure.stet).

### The choice and the check

- **The best registers are chosen.** A register's score is the total of its bits' vulnerable times, and
  no unprotected register scores higher than a chosen one. Without `--cover`, as many are chosen as
  `--protect` allows, except that a register that scores 0 never is (`choose` in src/shielding.stet,
  and src/command/sections.stet).
- **`--cover P` covers every run.** The chosen registers hold at least P% of the vulnerable bit-cycles
  of the program's run, or of each line's run in a mission. No smaller set of the highest-scoring
  registers does that, though in a mission some other smaller set may (`choose` in src/cover.stet).
- **The check really flips bits.** Each sampled flip is marked harmless or vulnerable as the walk marked
  its bit. It counts as unchanged exactly when the program, with just that bit flipped, gives the
  recorded outputs and stops within twice the run's length plus 1,000 cycles (`sample` and `try_all` in
  src/injection.stet). If a flip marked harmless does harm in a program that's run alone, the command
  exits with 4, or with another error if it couldn't write the report.

### The program and the options

- **A program that crashes, runs too long, doesn't assemble or assembles to no instruction gets no
  report.** Nothing of the report is printed, and the command exits with 1 (src/command/job.stet and
  src/command/lone_command.stet).
- **Too many samples get no report.** The command never starts on a program with more than
  1,000,000 samples to draw (`main` in src/main.stet).
- **The assembler's rewrites keep an instruction's meaning,** whatever the registers hold. `mov`
  copies, `halt` jumps to where the program stops, and an operation gives the same result when it's
  rewritten, as `xor r1, r1, r1`, `and r1, 0xff, r2` and `rem r1, r2, 256` are (src/encoding.stet and
  src/rewriting.stet).
- **A mask or shift is the same if it's written as arithmetic.** Given its operands, `rem`, `div` or
  `mul` of a register by a constant power of two becomes the very instruction that the matching `and`,
  `shr` or `shl` does (`arithmetic_is_mask_or_shift` in src/rewriting.stet).

### A mission

- **A mission's times are the sums of its runs'.** Each bit's vulnerable time is the sum of each run's
  count times that bit's time in the run alone, and its harmless time is the rest of the mission's
  length. A mission is refused as too long exactly when it passes 1,000,000,000,000,000 cycles
  (`Totals` in src/totals.stet).
- **Every mission line that was read is counted.** Each adds one real run, with its count, from a newly
  assembled program and the line's settings. The registers are chosen as above, with their totals as
  their scores (src/command/mission_command.stet).
- **Settings change just their words.** If a line's settings are accepted, each one's numbers are all
  in the data, within the words that were found for its label, and every other word is as declared
  (`apply` in src/setting.stet).
- **A mission with a line that fails gets no report.** Nothing is printed until every line has been run.
  If a line's program doesn't assemble, assembles to no instruction, crashes or runs too long, a
  setting is refused, or the mission is too long, the command exits with 1.
- **Each of a mission's runs is checked.** Its flips are sampled as if it were alone, and the command
  only succeeds if none that was marked harmless does harm.

## What's only tested

Tests check each of these on examples or on generated input, but no proof covers them.

### Reading the input

- Valid input gets a report, and not an error.
- The assembler and the processor do what [the table of instructions](#the-processor) says: which
  instruction each name stands for, what it computes, and how operands, labels and data are read.
  They're compared with a plain processor that runs the text and shares no code with them
  (src/reference.tests), on edge values and generated programs.
- Every malformed program is refused.
- A label in doubt is never used as a number or a data address. Each kind of use is tried with the
  label on every line of generated programs, against a plain reading of the rule.
- The kind of line ending never changes the report, or the line that an error gives. Generated
  mixtures of endings are compared with the same lines joined by LF.
- The options are read as described. One with a value is refused if it's given twice. Up to 1,000,000
  samples are allowed, and the error for more gives that limit.
- No line of a mission is skipped or misread, every badly written one is refused, and each line's
  program is found in the right folder.
- The right words are found for a setting's label, and the right settings are refused. A setting does
  what writing its numbers into the source would. Generated missions are compared with their programs
  run alone in that way, in every bit's times, the choice and each line's share.

### The analysis, the choice and the flips

- The walk finds more bits harmless than is proved, as in sums, shifts and comparisons. It follows an
  overwritten value or a masked bit back through other registers, shifts and memory.
- The assembler moves a constant mask to the right, and `xor r1, r1, r1` reads nothing.
- A program gets the same report if a mask or shift is written as arithmetic, and arithmetic with other
  constants is left alone.
- Ties go to the lower register, unless another saves a shield with `--cover`. Of several equally
  small sets, `--cover` takes the one with the lowest numbers.
- Flips are drawn at all, in the right number and from the right bits, and the three kinds of harm are
  told apart.
- A mission's flips are added up, and its error names the first line in which a harmless flip did harm.

### Writing the output

- The text of the report is right, with its percentages. Its times, scores and choice are compared
  with a count of every bit in every cycle of generated programs.
- Errors have the right wording, and exit codes 2 and 3 are given when they should be.
- Control characters in a file's name are escaped.

## What's checked as it runs

The sampled flips check the analysis again each time the command runs. The command panics if the run
that's replayed up to a flip gives a wrong output, crashes or stops early.

## Limits and timings

- Code and data can each have up to 16,777,216 words.
- A mission's count is from 1 to 1,000,000,000. Its length, which is the sum of each run's cycles times
  its count, is at most 1,000,000,000,000,000.
- A run takes 12 bytes of memory a cycle, a trace about 300 for each cycle in it, and a sample about
  130 bytes. `--trace` has no limit, so a trace of all of a very long run can run out of memory partway
  through the report.
- Analyzing 95 million cycles took 2.5 seconds. Each sampled flip copies the data and reruns the rest
  of the program, so the default samples added 13 seconds, on four cores.
- Large data slows every sampled flip, however short the run is. With the most data, 10,000 samples of
  2 cycles took 25 seconds.
- A mission needs the memory of its largest run, and for each line, a few hundred bytes and its
  settings. Eight runs of up to 96 million cycles took 1.6 GB, about as much as one. Nothing is printed
  until the last run has ended, so with `--outputs`, the text of all the outputs is held until then too.
- Each line of a mission reads its program afresh, so a file that changes during a mission may be
  counted in both versions.
- A mission that's reached through a link uses the link's folder, and not that of the file that it
  leads to.
- A mission's report escapes control characters and direction marks in a file's name as errors do, as
  in `e\x1b[2J.asm`.
