#!/bin/sh
# Runs the built program, $PROGRAM, at its limits. It runs in an empty folder.
set -eu
. "$(dirname "$0")/helpers.sh"

# The longest run that's allowed by default, over the largest memory.
cat > long.asm <<'END'
        .space 16777216
        mov   r1, 24999999
again:  and   r2, r1, 0xffffff
        store r1, [r2]
        sub   r1, r1, 1
        bne   r1, 0, again
        load  r3, [16777215]
        and   r3, r3, 0xff
        out   r3
END
"$PROGRAM" long.asm --bits --samples 4 > out
expect_text out 'The run took 100,000,000 cycles and gave 1 output: 255'
complete_bits=$(awk '/^r[0-9]/ && NF == 4 && $3 + $4 == 100000000 { n++ } END { print n }' out)
[ "$complete_bits" = 512 ] || { echo "only $complete_bits bits have times that add up"; exit 1; }

# The longest mission, made of the longest runs.
printf 'long.asm x9999999\nlong.asm\n' > long.txt
"$PROGRAM" --mission long.txt --samples 0 > out
expect_text out 'The mission takes 1,000,000,000,000,000 cycles.'
expect_text out 'Line 2: 100.0% covered.'

# It takes r1, r2 and the few bit-cycles of r3 to cover all of it.
"$PROGRAM" --mission long.txt --samples 0 --cover 100 > out
expect_text out 'Protect r1, r2, r3. '

# A run of one cycle more is refused.
echo halt >> long.asm
expect_exit 1 "$PROGRAM" long.asm
[ ! -s out ] || { echo "expected no report"; exit 1; }
expect_text err 'still running after 100,000,000 cycles'

# A long source, with a label on every line.
awk 'BEGIN { for (i = 0; i < 500000; i++) print "l" i ": add r1, r1, 1"; print "out r1" }' > wide.asm
"$PROGRAM" wide.asm > out
expect_text out '1 output: 500000'

# The most samples that are allowed. Each moment has a harmless bit and a vulnerable one.
printf 'and r2, r1, 0x0f\nout r2\n' > short.asm
"$PROGRAM" short.asm --samples 1000000 > out
expect_text out 'each of 2,000,000 reruns'

# A mission of many lines, and a line with a setting of a million words.
printf 't: .space 1000000\nload r1, [t+999999]\nout r1\n' > table.asm
awk 'BEGIN {
  for (i = 0; i < 10000; i++) print "short.asm x1000000000"
  printf "table.asm t=1"; for (i = 2; i <= 1000000; i++) printf ",%d", i; print ""
}' > many.txt
"$PROGRAM" --mission many.txt > out
expect_text out 'Line 10001 (table.asm x1): The run took 2 cycles and gave 1 output: 1000000'
expect_text out 'The mission takes 20,000,000,000,002 cycles.'

# The most sets for --cover to try: all sixteen registers tie, and only the last lines need them all.
for register in 0 1 2 3 4 5 6 7 8 9 10 11 12 13 14 15; do
  printf 'mov r%s, 1\nout r%s\n' "$register" "$register" >> all.asm
  echo "out r$register" > "r$register.asm"
  echo "r$register.asm" >> rare.txt
done
awk 'BEGIN { for (i = 0; i < 10000; i++) print "all.asm x1000000000" }' | cat - rare.txt > tied.txt
"$PROGRAM" --mission tied.txt --cover 1 --samples 0 > out
expect_text out 'r14, r15. That covers 5,120,000,000,000,512 of 5,120,000,000,000,512 '
