#!/bin/sh
# Checks the rules on the trial's whole sheet, with the built program.
set -eu

# It takes a fraction of a second, so this limit leaves room for a slow machine.
timeout 10 "$PROGRAM" trial --sheet sheet.pbm --lines lines.pbm 2> report
grep -q 'sheet of 4096 by 4096 pixels' report

# There's lettering on the sheet, and thinning leaves a small part of it.
ink=$(sed -n 's/.*with \([0-9,]*\) of ink.*/\1/p' report | tr -d ,)
left=$(sed -n 's/^Thinned it to \([0-9,]*\) in.*/\1/p' report | tr -d ,)
test "$ink" -gt 1000000
test "$left" -gt $((ink / 60))
test "$left" -lt $((ink / 24))

"$PROGRAM" thin --plain sheet.pbm plain.pbm
cmp lines.pbm plain.pbm

"$PROGRAM" thin lines.pbm again.pbm
cmp lines.pbm again.pbm

# Solid ink takes the most rounds: about two thousand, to reach the one pixel in the middle.
{ printf 'P4\n4096 4096\n'; head -c 2097152 /dev/zero | tr '\000' '\377'; } > solid.pbm
timeout 60 "$PROGRAM" thin solid.pbm point.pbm
{ printf 'P4\n4096 4096\n'; head -c 1048319 /dev/zero; printf '\001'; head -c 1048832 /dev/zero; } |
  cmp - point.pbm

# The trial doesn't save its lines over its sheet.
code=0
"$PROGRAM" trial --sheet same.pbm --lines same.pbm 2> report || code=$?
test "$code" = 2
cmp sheet.pbm same.pbm
