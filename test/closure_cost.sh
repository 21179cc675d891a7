#!/bin/sh
# Checks that closing a relation never takes more than 4 times the work of asking what each of its
# keys reaches, on many drawn relations. Work is counted and not timed, so load doesn't matter.
set -eu

count=1000

# Runs the job $1 with each seed, and prints a line for each: the job, seed, result and work.
measure() {
  stet eval test/closure_cost_jobs.stet --cost --json --for 10m "$1(each(0..$count))" |
    grep -o '"choices":[^}]*' |
    sed -n "s/.*\[\"\([0-9]*\)\"\],\"results\":\[\"\([0-9]*\)\".*\"work\":\([0-9]*\).*/$1 \1 \2 \3/p"
}

for job in only_draw close_at_once ask_each_key; do measure $job; done | awk -v count=$count '
  { size[$1, $2] = $3; work[$1, $2] = $4 }

  END {
    if (NR != 3 * count) {
      print "only " NR " of " 3 * count " runs finished"
      exit 1
    }

    for (seed = 0; seed < count; seed++) {
      drawing = work["only_draw", seed]
      ratio = (work["close_at_once", seed] - drawing) / (work["ask_each_key", seed] - drawing)
      if (ratio > worst) worst = ratio
      if (size["close_at_once", seed] != size["ask_each_key", seed]) {
        print "seed " seed " failed: the two ways give different sizes"
        status = 1
      } else if (ratio > 4) {
        printf "seed %d failed: closing took %.1f times the work\n", seed, ratio
        status = 1
      }
    }

    printf "at worst, closing took %.1f times the work of asking each key\n", worst
    exit status
  }'
