# Reviews

The owner has since settled every question in the two reviews of 2027-01-09. README.md says what holds now.

## 2027-01-09, at cf65642

I found no bug.

### What I tried, on the built tool
- 4,000 generated programs, against a separate emulator. Outputs, lengths and refusals agreed, and
  each bit's times matched the trace. None of 1.3 million flips of bits marked harmless changed a run.
- About 800 generated missions with settings, counts up to x1000000000 and `--cover`. The times and
  shares matched the programs run alone, and the choice matched a search of every set.
- 10,000 damaged programs and missions, with Unicode spaces, control characters, bad UTF-8 and stray
  signs. None panicked, or printed a report along with an error.
- The edges of options, numbers, labels and settings, mixed line endings, a byte order mark and UTF-16.
- Odd file names, links, `..` after a link, the same content twice, a mission inside a mission, a
  report piped back in, a file cut short, and one replaced during a mission.
- The largest code (4.5 s), 20 lines with the largest data (5.7 s), and the longest default run with
  33 million outputs listed (2.5 s).

### For the owner to decide
None of these breaks a written rule, but each could hurt a user. All exit with 0, and give no warning.

1. **In a mission, `--cover` can take far more shields than the share needs.** This is the open
   question in NOTES.md. `--mission examples/surface.txt --cover 20` takes four, though r1 and r7 cover
   at least 28% of every line. It can be sixteen for two: run `out r0` to `out r14` with x100, and a
   second program, `out r15`, once. `--cover 10` takes all sixteen, where r14 and r15 would do. SPEC.md's
   rule about scores asks for this, but `--help` says only "the fewest shields that cover P% of every
   run". Should that rule give way with `--cover`?
2. **An empty program is reported as safe.** If the command before `| mattered -` fails and prints
   nothing, the report says "No bit was ever vulnerable, so nothing needs protection". In a mission,
   an empty file's line says "nothing vulnerable", and meets `--cover 100`. So does the second of two
   lines that name one pipe, such as `/dev/stdin`. The one hint is "The run took 0 cycles". Should a
   program with no instruction be refused, as a mission with no run is?
3. **A mission reached through a link uses the link's folder.** If work/cur.txt links to real/m.txt,
   which names `p.asm`, then `--mission work/cur.txt` runs work/p.asm and not real/p.asm. The report
   only says `p.asm`. Which of the two is "the mission's folder"?
4. **A program that's replaced during a mission is counted in both versions.** With `v.asm` on two
   lines, and the file replaced during the first, one report gave it 12,639,611 cycles and 1 cycle.
   Should a name stand for one program throughout a mission?

### Known gaps that you've already settled
They behave as written. They're here because they can still hurt a user.
- A label alone between code and data names the data. With one statement to a line,
  `.word 0, 0, 0 / mov r1, done / mov r2, 7 / jmp r1 / out 666 / done: / .word 1 / out r2` outputs 666
  and 7, though its author meant to skip the 666.
- A mask in the left register isn't taken for a mask. For
  `mov r1, 0x12345678 / mov r2, 0xff / and r3, r2, r1 / out r3`, `-p 1` chooses r1. With
  `and r3, r1, r2`, it chooses r3.
- `--trace` has no limit. Tracing 5 million cycles took 1.7 GB, so all of the longest default run would
  take about 30 GB. I didn't run that.

## 2027-01-09, second review, at 559e0f7

I found no bug. I looked where the review above didn't, and its questions are still open.

### What I tried, on the built tool
- Whether too much is marked vulnerable. For 3,000 generated programs, the traced masks matched a
  separate walk that takes a bit at a time by NOTES.md's rules, in windows of `--from` and `--trace`.
- The table of flips. For 200 of those programs I worked out every possible flip's outcome. With
  100,000 samples each, the counts of all four outcomes were as an even draw would give.
- Large text: a report of 5.3 GB from `--outputs` (51 s, 7.6 GB of memory), a `.word` line of 16,777,216
  numbers, a million labels on one line, and 500,000 settings on one line (each about a second or less).
- Long missions: 100,000 lines with `--cover` and the default samples (54 s), and 12,870 lines that tie
  all sixteen registers, one for each set of eight (3 s, and the right 9 or 12 shields).
- Closed, read-only, slow and non-blocking streams, a terminal as input, and a limit on file size.
  One, two and four cores gave the same report.
- Missions in folders with odd names, such as `-`, `~`, a newline or bad UTF-8, and repeated options.

### For the owner to decide
Each of these exits with 0, and gives no warning. README.md or NOTES.md already allows the first three.

1. **`--cover P` can cover much less than P% of the bits that really matter.** It's a share of the
   upper bound. For `mov r1, 0x1234 / mov r4, 0 / mov r4, 0 / mov r2, 7 / rem r3, r1, 256 / out r2 / out r3`,
   `--cover 50` takes r1 alone, and says 50.0%. Only 8 of r1's bits can do harm, so that's really 20%.
   With `and r3, r1, 255`, which computes the same, it takes r2 and r3, for 80%. `mul` by 0x1000000 in
   place of `shl` by 24 changes a choice too. Should `rem`, `div` and `mul` by a power of two count as
   masks and shifts, or should README.md warn of this under "Covering a share"?
2. **A setting with a number too many can change data beyond some code.** With
   `a: .word 1 / load r1, [a] / load r2, [1] / out r1 / out r2 / .word 9`, the setting `a=5,6` replaces
   the 9 too. Should code end a setting's room?
3. **Large data makes the check slow, however short the run is.** `t: .space 16777216 / load r1, [t] / out r1`
   runs for 2 cycles, but took 25 s with `--samples 10000`, and 33 s as a mission of 100 lines. At that
   rate, the most samples allowed would take about 40 minutes. I didn't run that.
4. **If an option is given twice, only the last one counts.** `--cover 90 --cover 10` covers 32.9% of
   examples/telemetry.asm. The first value isn't even checked, so `--cover 0 --cover 50` and
   `--cover abc --cover 50` get a report, though the ticket calls any other P a bad option. Should a
   repeated option be refused?
5. **A mission's report prints control characters in a file's name as they are.** A program named
   `e<ESC>[2J.asm` puts the code that clears a terminal in its "Line 1" heading. Errors escape such
   characters. Should the report too?
