#!/bin/sh
# The other tests and $PROGRAM use no vector instructions. So this makes two real builds, one that
# runs AVX-512 and one that runs AVX2, and compares each with the plain version.
set -eu

project=$(cd "$(dirname "$0")/.." && pwd)
here=$(pwd)
(cd "$project" && stet build -o "$here/avx512" && stet build --no-avx512 -o "$here/avx2")

"$PROGRAM" trial --sheet sheet.pbm 2> report

# Digits, turned into pixels: thin marks with thousands of losses, and thick ink full of holes.
digits() {
  printf 'P4\n1997 1000\n'
  seq 1 7 400000 | tr '0-9\n' "$1" | head -c 250000
}
digits '\000\003\006\014\030\060\140\300\201\377\012' > thin.pbm
digits '\377\377\377\376\177\377\347\377\000\377\377' > thick.pbm

for scan in sheet thin thick; do
  ./avx2 thin --plain $scan.pbm plain.pbm 2> plain_warnings
  for build in avx512 avx2; do
    for cores in 1 4; do
      STET_CORES=$cores ./$build thin $scan.pbm lines.pbm 2> warnings
      cmp plain.pbm lines.pbm
      cmp plain_warnings warnings
    done

    ./$build thin - - < $scan.pbm 2> warnings | cmp - plain.pbm
    cmp plain_warnings warnings
  done
done

skip() {
  echo "the answers agree, but $1" > "$SKIP_FILE"
  exit 0
}

# A build runs the widest code that it and the processor both have.
for feature in avx2 avx512f avx512bw avx512cd avx512dq avx512vl; do
  grep -qsw $feature /proc/cpuinfo || skip "this processor has no $feature"
done
command -v objdump > /dev/null || skip "there's no objdump to say which instructions were built"

# Whether a build's thinning uses these registers.
thins_with() { objdump -d "$1" | sed -n '/^[0-9a-f]* <peeling\.thin/,/^$/p' | grep -q "%$2"; }
thins_with avx512 zmm
thins_with avx2 ymm
if thins_with avx2 zmm; then exit 1; fi
