#!/bin/sh
# Tries each way to give a file as the scan with each way to give one as the output. If they're the
# same file, that's refused and it stays as it was. Otherwise the lines are written.
set -eu

printf 'P4\n8 3\n\377\377\377' > raw.pbm
printf 'P1 8 3 11111111 11111111 11111111' > plain.pbm
printf 'P4\n8 3\n\000\174\000' > expected.pbm
"$PROGRAM" trace --dpi 300 raw.pbm expected.svg
grep -q 'points="1,1 5,1"' expected.svg
failures=0

try_each_way() {
  command=$1
  expected=$2
  for original in raw.pbm plain.pbm; do
    for input in scan scan.soft scan.hard '- < scan' '- <> scan' '/dev/stdin < scan'; do
      for output in '$to' '$to.soft' '- >> $to' '- 1<> $to' '- >> $to.hard' '/dev/stdout >> $to'; do
        for to in scan lines; do
          rm -f scan* lines*
          cp $original scan
          touch lines
          for name in scan lines; do ln $name $name.hard; ln -s $name $name.soft; done

          code=0
          eval "\"\$PROGRAM\" $command $input $output" 2> err || code=$?
          if [ $to = scan ]; then
            [ $code = 2 ] && grep -q 'would overwrite' err && cmp -s $original scan && continue
          else
            [ $code = 0 ] && cmp -s $expected lines && cmp -s $original scan && continue
          fi

          echo "$original, with to=$to: $command $input $output exited with $code: $(cat err)"
          failures=$((failures + 1))
        done
      done
    done
  done
}

try_each_way thin expected.pbm
try_each_way 'trace --dpi 300' expected.svg
test $failures = 0
