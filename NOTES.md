# Notes

## Open questions
None.

## Rules that must always hold
1. Flipping a bit at a moment marked harmless never changes the run's output.
2. For every bit, vulnerable and harmless time add up exactly to the run's length.
3. No unprotected register has a higher score than a chosen one, and no more are chosen than I can afford.
4. A value that's overwritten before it's used, and a bit that a mask removes, count as harmless.
5. The check really flips bits, and tells me if a flip that was marked harmless did harm.
6. A program that's malformed, crashes or never stops gets an error, and never a report.
7. A label in doubt, as README.md defines it, is never used as a number or a data address. I get an error, and no report.
8. The kind of line ending never changes the report, or the line that an error gives.

## Other rules
- Only registers are hit by radiation, but a flipped bit is followed through memory.
- A register's score is its vulnerable bit-cycles. Every register costs the same to shield.
- "Vulnerable" is an upper bound, and doubt counts as vulnerable, even if that changes which registers are chosen. `and r3, r1, 255` needs 8 bits of r1, but `rem r3, r1, 256` is taken to need all 32.
- The mask of an `and` or an `or` is the constant if there is one, and otherwise the right operand. Where both bits of an `and` are 0 (or both bits of an `or` are 1), the mask's bit stays vulnerable, since one flip may have been copied to both. So the order of two registers can change the choice. With 0x80 in r1 and 0xff in r2, `and r3, r1, r2` needs 8 bits of r1 and 25 of r2, and `and r3, r2, r1` needs all 32 of r1 and 1 of r2.
- A program that never stops is ended with an error by `--max-cycles`, which the user can raise.
- `--trace` has no limit, so a trace of all of a very long run can run out of memory partway through the report.
- A moment is just before a cycle runs, and cycles are numbered from 0. A value is vulnerable in the cycle that reads it, and not in the one that writes it.
- Every bit of an address or a jump's target is vulnerable, even if what's loaded is never used.
- A comparison of equal values needs all of their bits. Otherwise `beq` and `bne` need only the highest bit that differs, and the other branches need that bit and those above it.
- A bit of a sum needs the lower bits that could carry into it, a bit of a product needs all lower bits, and a division needs every bit.
- `xor` or `sub` of a register with itself doesn't read it.
- Registers with the same score are chosen by lowest number.
- Samples come only from registers that the program names. A moment with no bit of one kind gives no flip of that kind.
- A rerun has overrun if it's still running after twice the run's length plus 1,000 cycles, counted from the start of the run. It's counted under the first thing that goes wrong.
- The same program and options always give the same report. Percentages round down.
