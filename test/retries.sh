#!/bin/sh
# Retries 101 of 390 runs on real folders. Each retry links to the try before it.
set -eu

# Checks the exit code, the outcome, and how many runs are listed or given up after several tries.
expect_outcome() {
  code=0
  "$PROGRAM" sweep --max-tries 4 --watch 0s --settle 0s > out || code=$?
  outcome=$(grep -A 1 -x 'Outcome:' out | tail -n 1 | xargs)
  actual="$code: $outcome; $(grep -c 'tries)' out || :)"
  [ "$actual" = "$1" ] || { echo "expected '$1', but got '$actual'"; exit 1; }
}

retry() {
  for v in $(seq 101); do
    mkdir "sweep/V$v$1"
    ln -s "../V$v$2" "sweep/V$v$1/restart"
    echo 'step 1' > "sweep/V$v$1/solver.log"
  done
}

seq -f 'sweep/V%g' 390 | xargs mkdir -p
for v in $(seq 390); do
  if [ "$v" -le 101 ]; then echo diverged; else echo End; fi > "sweep/V$v/solver.log"
  echo 1,2 > "sweep/V$v/drop.csv"
done

# They die silently each time, until they're given up.
retry _retry ''
expect_outcome '1: 289 done, 101 failed; 101'
retry _retry2 _retry
expect_outcome '1: 289 done, 101 failed; 101'
retry _retry3 _retry2
expect_outcome '4: 289 done, 101 failed; 101'

# The last tries finish after all.
for v in $(seq 101); do echo 1,2 > "sweep/V${v}_retry3/drop.csv"; done
expect_outcome '0: 390 done; 0'
