#!/bin/sh
# Tries each way to give a file as the scan with each way to give one as the output. If they're the
# same file, that's refused and it stays as it was. Otherwise the lines are written. Standard error
# mustn't be the scan either.
set -eu

printf 'P4\n8 3\n\377\377\377' > raw.pbm
printf 'P1 8 3 11111111 11111111 11111111' > plain.pbm
printf 'P4\n8 3\n\000\174\000' > expected.pbm
"$PROGRAM" trace --dpi 300 raw.pbm expected.svg
grep -q 'points="1,1 5,1"' expected.svg
failures=0

try_each_way() {
  command=$1
  expected=$2
  for original in raw.pbm plain.pbm; do
    for input in scan scan.soft scan.hard '- < scan' '- <> scan' '/dev/stdin < scan'; do
      for output in '$to' '$to.soft' '- >> $to' '- 1<> $to' '- >> $to.hard' '/dev/stdout >> $to'; do
        for to in scan lines; do
          rm -f scan* lines*
          cp $original scan
          touch lines
          for name in scan lines; do ln $name $name.hard; ln -s $name $name.soft; done

          code=0
          eval "\"\$PROGRAM\" $command $input $output" 2> err || code=$?
          if [ $to = scan ]; then
            [ $code = 2 ] && grep -q 'would overwrite the original' err &&
              cmp -s $original scan && continue
          else
            [ $code = 0 ] && cmp -s $expected lines && cmp -s $original scan && continue
          fi

          echo "$original, with to=$to: $command $input $output exited with $code: $(cat err)"
          failures=$((failures + 1))
        done
      done
    done
  done
}

# Whether the run would have warned, failed or said nothing, it exits with 2 and writes nowhere.
try_each_log() {
  command=$1
  printf 'P4\n8 2\n\300\300' > dot.pbm
  printf 'P4\n8 3\n\377' > damaged.pbm
  for original in plain.pbm dot.pbm damaged.pbm; do
    for input in scan scan.soft scan.hard '- < scan' '- <> scan' '/dev/stdin < scan'; do
      for output in lines earlier - scan missing/lines loop '- >> scan' '- > /dev/full'; do
        for log in '2>> scan' '2<> scan' '2>> scan.hard' '>> scan 2>&1'; do
          rm -f scan* lines*
          cp $original scan
          ln scan scan.hard
          ln -s scan scan.soft

          code=0
          eval "\"\$PROGRAM\" $command $input $output $log" > out || code=$?
          [ $code = 2 ] && cmp -s $original scan && [ ! -s out ] && [ ! -e lines ] &&
            cmp -s expected.pbm earlier && continue
          echo "$original: $command $input $output $log exited with $code"
          failures=$((failures + 1))
        done
      done
    done
  done
}

cp expected.pbm earlier
ln -s loop loop  # Even looking at this output fails.
try_each_log thin
try_each_log 'trace --dpi 300'
try_each_way thin expected.pbm
try_each_way 'trace --dpi 300' expected.svg

# A command line that can't be understood names no scan, so it's reported wherever that goes.
"$PROGRAM" trace scan lines 2>> scan || grep -q -- --dpi scan
test $failures = 0
