#!/bin/sh
# Builds and runs every program in bench/, since each checks its answers on files that are too large
# for a test. They run side by side, so use the command in README.md when you want their times.
mkdir -p tmp/bench
jobs=
for source in bench/*.stet; do
  program=tmp/bench/$(basename "$source" .stet)
  { stet build "$source" -o "$program" && "$program"; } >"$program.log" 2>&1 &
  jobs="$jobs $!:$program"
done

status=0
for job in $jobs; do
  program=${job#*:}
  if wait "${job%%:*}"; then echo "$program passed:"; else echo "$program FAILED:"; status=1; fi
  cat "$program.log"
done

exit $status
