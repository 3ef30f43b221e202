#!/bin/sh
# Checks the rules on the trial's whole sheet, with the built program.
set -eu

# It takes a fraction of a second, so this limit leaves room for a slow machine.
timeout 10 "$PROGRAM" trial --sheet sheet.pbm --lines lines.pbm 2> report
grep -q 'sheet of 4096 by 4096 pixels' report

# There's lettering on the sheet, and thinning leaves a small part of it.
ink=$(sed -n 's/.*with \([0-9,]*\) of ink.*/\1/p' report | tr -d ,)
left=$(sed -n 's/^Thinned it to \([0-9,]*\) in.*/\1/p' report | tr -d ,)
test "$ink" -gt 1000000
test "$left" -gt $((ink / 60))
test "$left" -lt $((ink / 24))

"$PROGRAM" thin --plain sheet.pbm plain.pbm
cmp lines.pbm plain.pbm

# From file to file it streams, and the number of cores makes no difference.
for cores in 1 2 7; do
  STET_CORES=$cores "$PROGRAM" thin sheet.pbm streamed.pbm
  cmp streamed.pbm plain.pbm
done

"$PROGRAM" thin lines.pbm again.pbm
cmp lines.pbm again.pbm

# Solid ink takes the most rounds: about two thousand, to reach the one pixel in the middle.
{ printf 'P4\n4096 4096\n'; head -c 2097152 /dev/zero | tr '\000' '\377'; } > solid.pbm
timeout 60 "$PROGRAM" thin solid.pbm point.pbm
{ printf 'P4\n4096 4096\n'; head -c 1048319 /dev/zero; printf '\001'; head -c 1048832 /dev/zero; } |
  cmp - point.pbm

# The trial doesn't save its lines over its sheet.
code=0
"$PROGRAM" trial --sheet same.pbm --lines same.pbm 2> report || code=$?
test "$code" = 2
cmp sheet.pbm same.pbm

# Eight sheets, one above another, are as large as the largest scans.
stack() {
  printf 'P4\n4096 32768\n'
  for _ in 1 2 3 4 5 6 7 8; do tail -c 2097152 "$1"; done
}
stack sheet.pbm > tall.pbm
timeout 10 "$PROGRAM" thin tall.pbm tall_lines.pbm
stack lines.pbm | cmp - tall_lines.pbm

# Digits, turned into pixels, have thousands of losses. The warnings agree too, and in the same order.
{
  printf 'P4\n1997 1000\n'
  seq 1 7 400000 | tr 0-9 '\000\003\006\014\030\060\140\300\201\377' | head -c 250000
} > text.pbm
"$PROGRAM" thin text.pbm text_lines.pbm 2> warnings
"$PROGRAM" thin --plain text.pbm text_plain.pbm 2> plain_warnings
cmp text_lines.pbm text_plain.pbm
cmp warnings plain_warnings
grep -q 'erased completely' warnings
grep -q 'wore away' warnings

# If a write fails part of the way, the warnings are still given, and the folder is as it was.
mkdir out
echo earlier > out/lines.pbm
(ulimit -f 200; "$PROGRAM" thin text.pbm out/lines.pbm 2>&1 || echo "exit $?") | cat > report
test "$(tail -n 1 report)" = 'exit 3'
grep warning: report | cmp - warnings
test "$(ls -A out)" = lines.pbm
test "$(cat out/lines.pbm)" = earlier
