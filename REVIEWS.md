# Reviews

## 2027-01-09, at cf65642

I found no bug.

### What I tried, on the built tool
- 4,000 generated programs, against a separate emulator. Outputs, lengths and refusals agreed, and
  each bit's times matched the trace. None of 1.3 million flips of bits marked harmless changed a run.
- About 800 generated missions with settings, counts up to x1000000000 and `--cover`. The times and
  shares matched the programs run alone, and the choice matched a search of every set.
- 10,000 damaged programs and missions, with Unicode spaces, control characters, bad UTF-8 and stray
  signs. None panicked, or printed a report along with an error.
- The edges of options, numbers, labels and settings, mixed line endings, a byte order mark and UTF-16.
- Odd file names, links, `..` after a link, the same content twice, a mission inside a mission, a
  report piped back in, a file cut short, and one replaced during a mission.
- The largest code (4.5 s), 20 lines with the largest data (5.7 s), and the longest default run with
  33 million outputs listed (2.5 s).

### For the owner to decide
None of these breaks a written rule, but each could hurt a user. All exit with 0, and give no warning.

1. **In a mission, `--cover` can take far more shields than the share needs.** This is the open
   question in NOTES.md. `--mission examples/surface.txt --cover 20` takes four, though r1 and r7 cover
   at least 28% of every line. It can be sixteen for two: run `out r0` to `out r14` with x100, and a
   second program, `out r15`, once. `--cover 10` takes all sixteen, where r14 and r15 would do. SPEC.md's
   rule about scores asks for this, but `--help` says only "the fewest shields that cover P% of every
   run". Should that rule give way with `--cover`?
2. **An empty program is reported as safe.** If the command before `| mattered -` fails and prints
   nothing, the report says "No bit was ever vulnerable, so nothing needs protection". In a mission,
   an empty file's line says "nothing vulnerable", and meets `--cover 100`. So does the second of two
   lines that name one pipe, such as `/dev/stdin`. The one hint is "The run took 0 cycles". Should a
   program with no instruction be refused, as a mission with no run is?
3. **A mission reached through a link uses the link's folder.** If work/cur.txt links to real/m.txt,
   which names `p.asm`, then `--mission work/cur.txt` runs work/p.asm and not real/p.asm. The report
   only says `p.asm`. Which of the two is "the mission's folder"?
4. **A program that's replaced during a mission is counted in both versions.** With `v.asm` on two
   lines, and the file replaced during the first, one report gave it 12,639,611 cycles and 1 cycle.
   Should a name stand for one program throughout a mission?

### Known gaps that you've already settled
They behave as written. They're here because they can still hurt a user.
- A label alone between code and data names the data. With one statement to a line,
  `.word 0, 0, 0 / mov r1, done / mov r2, 7 / jmp r1 / out 666 / done: / .word 1 / out r2` outputs 666
  and 7, though its author meant to skip the 666.
- A mask in the left register isn't taken for a mask. For
  `mov r1, 0x12345678 / mov r2, 0xff / and r3, r2, r1 / out r3`, `-p 1` chooses r1. With
  `and r3, r1, r2`, it chooses r3.
- `--trace` has no limit. Tracing 5 million cycles took 1.7 GB, so all of the longest default run would
  take about 30 GB. I didn't run that.
