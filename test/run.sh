#!/bin/sh
# Tests the output and exit codes of the built program, $PROGRAM. It runs in an empty folder.
set -eu
. "$(dirname "$0")/helpers.sh"

examples=$(dirname "$0")/../examples

expect_exit 0 "$PROGRAM" "$examples/telemetry.asm" --outputs
expect_text out '10 outputs: 125 129 146 164 176 159 138 121 176 29885'

expect_exit 0 "$PROGRAM" - < "$examples/sieve.asm"
expect_text out '1 output: 78498'

# Checks that the file out has the lines that README.md shows after a command, in the same order.
# The command is given as a pattern. In what's shown, a line of three dots stands for any lines.
expect_as_shown() {
  sed -n "/^    \\$ .*$1\$/,/^[^ ]/p" "$examples/../README.md" | sed 1d |
    sed -n -e '/^    \$ /q' -e 's/^    //p' | grep -v '^\.\.\.$' > shown
  [ -s shown ] || { echo "README.md shows nothing after '$1'"; exit 1; }
  grep -xF -f shown out | diff shown -
}

expect_exit 0 "$PROGRAM" "$examples/telemetry.asm" --protect 3
expect_as_shown 'telemetry.asm --protect 3'

printf 'mov r1, 0xabcd\nshr r2, r1, 4\nand r2, r2, 0xff\nout r2\n' | expect_exit 0 "$PROGRAM" - --trace 4
expect_as_shown '--trace 4'

expect_exit 0 cat "$examples/surface.txt"
expect_as_shown 'cat examples.surface.txt'

expect_exit 0 "$PROGRAM" --mission "$examples/surface.txt"
expect_as_shown '--mission examples.surface.txt'
expect_text shown 'The mission takes'

expect_exit 0 "$PROGRAM" --mission "$examples/surface.txt" --cover 60
expect_as_shown '--cover 60'
expect_text shown 'Protect'

# A mission's programs may be outside its folder, by any route.
mkdir fly
echo 'out 7' > seven.asm
ln -s ../seven.asm fly/link.asm
printf '%s\n' ../seven.asm ./../seven.asm link.asm > fly/m.txt
expect_exit 0 "$PROGRAM" --mission fly/m.txt
expect_text out 'The mission takes 3 cycles.'

# A mission that's reached through a link uses the link's folder.
echo 'out 8' > fly/seven.asm
echo seven.asm > fly/own.txt
ln -s fly/own.txt current.txt
expect_exit 0 "$PROGRAM" --mission current.txt
expect_text out '1 output: 7'

# Each line reads its program afresh, so the second finds the pipe empty.
printf '%s\n' /dev/stdin /dev/stdin > twice.txt
echo halt | expect_exit 1 "$PROGRAM" --mission twice.txt
expect_text err 'twice.txt:2: /dev/stdin: the program has no instruction'

echo 'spin: jmp spin' > spin.asm
expect_exit 1 "$PROGRAM" spin.asm --max-cycles 1000
expect_text err 'spin.asm:1: still running after 1,000 cycles'

expect_exit 2 "$PROGRAM" missing
expect_text err 'no such file or folder'

# A report that can't be written. Not every system has a device that's always full.
if [ -w /dev/full ]; then
  expect_exit 3 sh -c '"$0" "$1" > /dev/full' "$PROGRAM" "$examples/telemetry.asm"
  expect_text err 'the output is incomplete'
fi

expect_exit 0 "$PROGRAM" --help
expect_text out usage
