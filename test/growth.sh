#!/bin/sh
# Checks the costs that README.md gives. On 16 times the input, each job in growth_jobs.stet may
# take at most 24 times the work. A closure that reuses too little takes about 64 times, and a
# removal that visits everything about 256. Work is counted and not timed, so load doesn't matter.
set -eu

jobs=test/growth_jobs.stet
names=$(grep -o '^pub fn [a-z_]*' $jobs)
status=0
for job in $(echo "$names" | cut -d' ' -f3); do
  report=$(stet eval $jobs --cost --json "$job(each(2_500, 40_000))" || true)
  right=$(echo "$report" | grep -o '"results":\["true"\]' | wc -l)
  set -- $(echo "$report" | grep -o '"work":[0-9]*' | cut -d: -f2)
  if [ "$right" -ne 2 ] || [ $# -ne 2 ]; then
    echo "$job failed: $report"
    status=1
  elif [ "$2" -gt $((24 * $1)) ]; then
    echo "$job failed: its work grew $(($2 / $1)) times, from $1 to $2"
    status=1
  else
    echo "$job: its work grew $(($2 / $1)) times"
  fi
done
exit $status
