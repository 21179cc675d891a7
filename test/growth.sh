#!/bin/sh
# Checks the costs that README.md gives. On 16 times the input, each job in growth_jobs.stet may
# take at most 24 times the work. A closure that reuses too little takes about 64 times, and a
# removal that visits everything about 256. Work is counted and not timed, so load doesn't matter.
set -eu

jobs=test/growth_jobs.stet
sizes='each(2_500, 40_000)'
status=0

# Runs the call $2 at both sizes, and reports on it under the name $1.
check() {
  name=$1
  report=$(stet eval $jobs --cost --json "$2" || true)
  right=$(echo "$report" | grep -o '"results":\["true"\]' | wc -l)
  set -- $(echo "$report" | grep -o '"work":[0-9]*' | cut -d: -f2)
  if [ "$right" -ne 2 ] || [ $# -ne 2 ]; then
    echo "$name failed: $report"
    status=1
  elif [ "$2" -gt $((24 * $1)) ]; then
    echo "$name failed: its work grew $(($2 / $1)) times, from $1 to $2"
    status=1
  else
    echo "$name: its work grew $(($2 / $1)) times"
  fi
}

names=$(grep -o '^pub fn [a-z_]*' $jobs)
for job in $(echo "$names" | cut -d' ' -f3); do
  if grep -q "^pub fn $job(.*seed" $jobs; then
    for seed in $(seq 24); do check "$job with seed $seed" "$job($sizes, $seed)"; done
  else
    check "$job" "$job($sizes)"
  fi
done
exit $status
