#!/bin/sh
# Surveys a sweep of 20,000 runs, and then the largest grid that's allowed by default.
set -eu

expect_line() {
  grep -qxF -- "$1" out || { echo "expected '$1', but got:"; head -n 20 out; exit 1; }
}

survey() {
  code=0
  "$PROGRAM" "$@" --watch 0s --settle 0s > out || code=$?
  [ "$code" = 1 ] || { echo "$*: expected exit code 1, but got $code"; exit 1; }
}

awk 'BEGIN {
  for (v = 1; v <= 50; v++) for (p = 1; p <= 20; p++) for (d = 1; d <= 20; d++)
    if (!(v >= 41 && d == 1)) print "sweep/V" v "_pw" p / 10 "_d" d
}' > folders
xargs mkdir -p < folders
while read -r folder; do
  case $folder in
    */V[1-5]_pw2_*) echo diverged ;;
    *) echo End ;;
  esac > "$folder/solver.log"
done < folders

survey sweep
expect_line '  19700 done, 200 missing, 100 failed'
expect_line '  high V (41 and up) with the lowest d (1), at every pw: 200 missing'
expect_line '  low V (up to 5) with the highest pw (2), at every d: 100 failed'
[ "$(grep -c 'at every' out)" = 2 ]

# Each failed run is tried again, and those with the lowest V diverge again.
grep '/V[1-5]_pw2_' folders | while read -r folder; do
  mkdir "${folder}_retry"
  case $folder in
    */V1_*) echo diverged ;;
    *) echo End ;;
  esac > "${folder}_retry/solver.log"
done

survey sweep --job-log 'slurm-{job}.*' --max-tries 2
expect_line '  19780 done, 200 missing, 20 failed'
[ "$(sed -n '/^Given up:/,$p' out | grep -c '(2 tries)')" = 20 ]

for n in $(seq 100); do
  mkdir -p "diagonal/a${n}_b${n}_c$n"
  echo End > "diagonal/a${n}_b${n}_c$n/solver.log"
done

survey diagonal --list 2> err
[ "$(grep -c ',missing,' out)" = 999900 ]
