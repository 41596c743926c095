#!/bin/sh
# Runs README.md's loop of survey and rerun on real folders, and checks that it ends.
set -eu

# V30 finishes at its second try, V40 always diverges, and V50 has yet to start.
job=7
submit() {
  job=$((job + 1))
  mkdir -p "sweep/$1"
  if [ "$1" = V40 ]; then echo diverged; else echo End; fi > "sweep/$1/slurm-$job.out"
  echo "$1" >> submitted
}

mkdir -p sweep/V20 sweep/V30 sweep/V40
echo End > sweep/V20/slurm-1.out
echo dump > sweep/V30/core
touch -d 2001-01-01 sweep/V30/core
echo 'core dumped' > sweep/V30/slurm-2.out
echo diverged > sweep/V40/slurm-3.out
ln -s V40 sweep/V40.0

for _ in 1 2 3 4 5; do
  code=0
  "$PROGRAM" sweep --job-log 'slurm-{job}.*' --max-tries 3 --list --also V=50 \
    --watch 0s --settle 0s > rerun.csv 2> err || code=$?
  [ "$code" = 1 ] || break
  for folder in $(tail -n +2 rerun.csv | cut -d, -f3); do submit "$folder"; done
done

expected="4; V30 V40 V50 V40; holes: given up: V40: slurm-11.out says 'diverged' (3 tries)"
actual="$code; $(xargs < submitted); $(cat err)"
[ "$actual" = "$expected" ] || { echo "expected '$expected', but got '$actual'"; exit 1; }
