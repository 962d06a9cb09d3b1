# Notes

## Rules that must always hold
They hold for a mission as they do for a program alone.

1. Flipping a bit at a moment marked harmless never changes the run's output.
2. For every bit, vulnerable and harmless time add up exactly to the run's length.
3. No unprotected register has a higher score than a chosen one, and no more are chosen than I can afford. With `--cover P`, I can afford all sixteen, and every run in the report has at least P% of its own vulnerable bit-cycles covered.
4. A value that's overwritten before it's used, and a bit that a mask removes, count as harmless.
5. The check really flips bits, and tells me if a flip that was marked harmless did harm.
6. I get an error, and never a report, for a mission that breaks its own rules, and for a program that's malformed, has no instruction, crashes, never stops, or uses a label in doubt (see README.md) as a number or a data address.
7. The kind of line ending never changes the report, or the line that an error gives.
8. Each bit's vulnerable and harmless times in a mission are exactly the sums of each line's count times what its program gives alone, with those settings written into its source.
9. Writing a constant mask or shift as `rem`, `div` or `mul` by a power of two never changes an output, a bit's times or the choice.
10. No value that I give an option is silently replaced by a later one.

## Other rules

### What counts as vulnerable
- Only registers are hit by radiation, but a flipped bit is followed through memory.
- A moment is just before a cycle runs, and cycles are numbered from 0. A value is vulnerable in the cycle that reads it, and not in the one that writes it.
- Doubt counts as vulnerable, even if that changes which registers are chosen. `and r3, r1, 255` needs 8 bits of r1, but `rem r3, r1, r2` is taken to need all 32, even with 256 in r2.
- The mask of an `and` or an `or` is the constant if there is one, and otherwise the right operand. Where both bits of an `and` are 0 (or both bits of an `or` are 1), the mask's bit stays vulnerable, since one flip may have been copied to both. So the order of two registers can change the choice. With 0x80 in r1 and 0xff in r2, `and r3, r1, r2` needs 8 bits of r1 and 25 of r2, and `and r3, r2, r1` needs all 32 of r1 and 1 of r2.
- Every bit of an address or a jump's target is vulnerable, even if what's loaded is never used.
- A comparison of equal values needs all of their bits. Otherwise `beq` and `bne` need only the highest bit that differs, and the other branches need that bit and those above it.
- A bit of a sum needs the lower bits that could carry into it, a bit of a product needs all lower bits, and a division needs every bit, except where README.md counts the instruction as a mask or a shift.
- `xor` or `sub` of a register with itself doesn't read it.

### The report
- Of the equally small sets that `--cover` could take, it takes the one with the lowest register, then the next lowest, and so on: r1 and r4 come before r2 and r3.
- The "Protect" line goes from the highest score down, with or without `--cover`.
- Samples come only from registers that the program names. A moment with no bit of one kind gives no flip of that kind.
- A rerun has overrun if it's still running after twice the run's length plus 1,000 cycles, counted from the start of the run. It's counted under the first thing that goes wrong.
- The same program and options always give the same report. Percentages round down.

### Reading a mission
- A field with `=` in it, after the file, is a setting, so `x2=5` sets the label `x2`. A setting's values can't be labels.
- A label that stands alone before a `.word` or `.space` makes it a labeled one, and a `.space 0` counts like any other.
- A program called `-` is a file, and not standard input.
- A program's own error names its file as the mission wrote it. It may quote a line of that file, which can be any file that I can read.

### Which error comes first
- An option that's given twice is reported before any bad value, and even if `--help` comes after it. An option whose own value is bad is reported before a clash of options, so the error for `--cover 50 -p -1` names `--protect`.
- A program with no instruction and a badly written label or piece of data gets the error for that line. In a mission, having no instruction is reported before a setting that's refused.
- A mission's fields are all read before any of its programs is, so a field that's badly written is reported first. After that, the first line that fails decides the error and the exit code.
- A mission "of one run", for `--trace`, has one line with a run. A mission with none exits with 1, even with `--trace`.
- If harmless flips do harm in several of a mission's lines, the error names the first, after the whole report. A line that fails in another way comes before that, since there's then no report.
