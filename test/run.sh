#!/bin/sh
# Surveys real folders with real writers, using the built program, $PROGRAM.
set -eu

finish() {
  mkdir -p "$1"
  echo 1,2 > "$1/drop.csv"
  echo End > "$1/solver.log"
}

# Runs a survey, and checks its exit code and the folders on its rerun list.
expect_rerun() {
  expected="$1: $2"
  shift 2
  code=0
  "$PROGRAM" sweep --list "$@" > out || code=$?
  actual="$code: $(tail -n +2 out | cut -d, -f4 | xargs)"
  [ "$actual" = "$expected" ] || { echo "expected '$expected', but got '$actual'"; exit 1; }
}

for name in V20_d1 V20.0_d2 V30_d1 V3e1_d2 V40_d2; do finish "sweep/$name"; done
expect_rerun 1 V40_d1 --watch 0s --settle 0s

# A run on a scratch disk has just started, and doesn't look healthy.
mkdir scratch
echo nan > scratch/solver.log
ln -s ../scratch sweep/V40_d1
expect_rerun 3 '' --watch 0s
expect_rerun 1 V40_d1 --watch 0s --settle 0s

# Its solver has been silent for years, but has the log open.
exec 3>> scratch/solver.log
touch -d 2001-01-01 scratch/solver.log scratch
expect_rerun 3 '' --watch 0s --settle 0s
exec 3>&-
expect_rerun 1 V40_d1 --watch 0s

# It opens the log for each line.
(for _ in $(seq 600); do [ -e stop ] || { echo nan >> scratch/solver.log; sleep 0.1; }; done) &
trap 'touch stop; wait' EXIT
expect_rerun 3 '' --watch 2s --settle 0s
touch stop
wait

# Odd files don't hang or stop the survey.
mkfifo scratch/pipe.log
ln -s /dev/zero scratch/zero.log
ln -s / scratch/root
echo End > "scratch/$(printf 'caf\351.log')"
expect_rerun 1 V40_d1 --watch 0s --settle 0s

# It finishes, but has an output that the others lack.
finish scratch
expect_rerun 4 '' --watch 0s --settle 0s
rm scratch/caf*.log
expect_rerun 0 '' --watch 0s --settle 0s
