# Holes in the Sweep

`holes` surveys a folder that has one subfolder for each simulation run, with the settings in its name. It works out the intended grid, judges each run from its files, and describes the missing and failed ones as a few regions, with an exact list to rerun. It's for Linux, and only reads.

Build it with `stet build -o holes`.

    $ holes sweep
    Grid of 24 runs:
      named V{V}_pw{pw}_nozzle{nozzle}
      V = 20, 25, 30, 35
      pw = 2.5, 3
      nozzle = 15, 20, 25

    Outcome:
      18 done, 3 missing, 2 failed, 1 running
      each run is expected to have drop.csv, solver.log

    Holes:
      high V (30 and up) with the lowest nozzle (15), at every pw: 3 missing, 1 failed
      the lowest V (20) with the lowest pw (2.5) and the highest nozzle (25): 1 failed

    To rerun:
      V20_pw2.5_nozzle25: solver.log says 'diverged'
      V30.0_pw2p5_nozzle15: solver.log says 'diverged'
      V30_pw3_nozzle15: missing
      V35_pw2.5_nozzle15: missing
      V35_pw3_nozzle15: missing

    Left alone:
      V35_pw3_nozzle25: running, solver.log is open for writing

`holes sweep --list` prints just the rerun list, as CSV: a column for each setting, then `state`, `folder` and `reason`. The exit code is the same either way.

| Code | Meaning |
|-|-|
| 0 | Every run is done, and no folder named like a run went unjudged. |
| 1 | The rerun list isn't empty. |
| 2 | There was an error. |
| 3 | There's nothing to rerun, but a run, or a folder named like one, is running or unreadable. That includes a run with a new value that appeared during the survey. |
| 4 | There's nothing to rerun or wait for, but someone should look. A run was given up, or "Worth checking" says "Folders named like runs, but not judged" or "Under half of the runs have…". |

## The grid
The form of the names is inferred, and the grid is every combination of the values in them. `20`, `20.0`, `020`, `+20`, `2e1` and `20p0` are one value. If the names have a serial number, a date or a suffix that isn't a retry's, give the form yourself, with `*` for any text. `--also` adds values that no run reached.

    holes sweep --pattern '*V{voltage}_pw{pulse}_nozzle{nozzle}*' --also voltage=40,45

A folder that doesn't fit is **named like a run** if it has a run's values in its name, as `V30_inkB` does beside `V30_inkA`. While it's growing, or holds a broken link that points outside the sweep, it keeps that run off the list. Once it has stopped, it's counted under "Worth checking".

A grid of over a million runs is taken for a misreading and refused, unless you raise `--max-runs`.

## How a run is judged
A run is **running** if its folder changes during the survey (`--watch`, 2s), a file in it is open for writing, or it was written in the last 5 minutes (`--settle`). Linux only reveals the writers of your own files on a local disk, so on a cluster, set `--settle` above the solver's longest silence.

Otherwise it has **failed** if any of these is so:
- It has no output, or has a core dump: a file that isn't empty, named `core`, `core.DIGITS` or `core.ANYTHING.DIGITS`.
- An expected file is missing or empty. Name them with `--expect`, or they're the ones that at least half of the healthy-looking runs have.
- A log has one of these words: fatal, diverged, nan, segmentation fault, core dumped, killed, out of memory, traceback, due to time limit. The logs are `*.log`, `*.out`, `*.err`, `log` and `log.*`. `--failure` and `--log` replace those lists.
- You gave `--success`, and no log has those words. This is the way to catch a run that was cut short silently.

```
holes sweep --expect drop.csv --success End --list
```

Each run has one vote on the inferred outputs, however many folders it has. It votes if any of them has stopped and looks healthy, which is to say that it would be done if no file were expected. The run has an output if one of those folders does. Each folder is still judged alone, so two unfinished tries don't add up to a finished run.

Failure and success words don't count where they follow the whole word "no", "not" or "non" and exactly one space or hyphen, as in "No NaN found" or "non-fatal". No more context than that is read, and `--failure 'not converged'` finds that phrase itself.

A link to the whole folder of another run or another try, such as `V30_retry/restart -> ../V30`, is watched for growth, but its files don't count in judging, for better or worse. That folder is judged under its own name. A link to a file or a subfolder there does count, as a shared mesh should.

A run that can't be examined is **unreadable**, and isn't rerun, since it may be growing. So is one that would fail, with no failure word and no core dump, if it holds a broken link that points outside the surveyed folder, as to another node's disk. Its line under "Left alone" names the link. If those files are gone for good, remove the link.

## Survey, rerun, and survey again
The list shrinks as the retries finish, and `--max-tries` ends the loop for runs that never will.

```sh
while :; do
  code=0
  holes sweep --job-log 'slurm-{job}.*' --max-tries 3 --list > rerun.csv || code=$?
  case $code in
    1) ./resubmit rerun.csv ;;  # Your own script, which waits for its jobs, as sbatch --wait does.
    3) sleep 300 ;;
    *) break ;;
  esac
done
```

**In a new folder.** End its name with `_retry` or `_rerun`, and digits if you like, as in `V30_retry` or `V30_retry_rerun2`. Those suffixes come off before the name is read, unless the whole name fits your `--pattern`. The run is done if any of its folders is, and none is running. If they all failed, the latest gives the folder and the reason.

**In the same folder.** Name the scheduler's logs with `--job-log`, which you can repeat. It matches files directly in a run's folder, even empty ones, with `*`, `?` and exactly one `{job}`. That's a whole stretch of digits: the leftmost that fits, in the first glob that matches. Each job number is a try, and the highest is the latest.
- The latest try's job logs are searched, whatever `--log` says.
- Earlier tries' job logs don't count, as logs or as outputs. Nor does a core dump that's older than one of them.
- All other files count as usual, so a rerun should replace `solver.log` and not add to it.

**Giving up.** A run's tries are added up over its folders, and each folder is at least one. With `--max-tries N`, a failed run that has had N or more leaves the rerun list, but stays failed in "Outcome" and "Holes". With `--list`, its line goes to standard error.

    To rerun:
      V30: slurm-5.out says 'killed' (2 tries)

    Given up:
      V40_retry: solver.log says 'diverged' (3 tries)

## Limits
- A try that leaves no new folder and no new job log isn't counted, so it brings its run no nearer to being given up.
- A queued job that has a folder, or one that's silent for longer than `--settle`, can count as failed. Raise `--settle`.
- If no run ever started, they all have the same files, and can count as done. Name an output with `--expect`.
- A run that was cut short silently, or whose log starts with NULs, can count as done. Use `--success`.
- `V20pw3p5d25` and `v20p3` may be misread, since a `p` can be a point or a setting. Give `--pattern`.
- `V20_d1.2` is a run with d = 1.2, and not a second try of `V20_d1`.
- Settings are numbers, and a folder that doesn't fit is never judged. Survey each ink by itself, as with `--pattern 'V{V}_inkB'`, and end the pattern with `*` to judge a `V30_retry_old`.

## What's proved, and what's tested
The proofs cover every survey that finishes. That it does finish, and isn't refused without cause, is only tested.

**Values.** Proved: two spellings are one value just when they're exactly equal as decimals. Values are ordered by size, and a value's printed form is exact.

**Names and the grid.** Proved: the values read from a name are numbers that stand in its pattern's places. The grid has each value from a name that fits or that was added, once, and no others. Two such folders belong to the same run just when all their values are equal, and the values given back for that run are theirs. Only tested: reading the options, taking off retry suffixes, inferring the pattern, that a name which should fit does, which reading wins if it fits in several ways, and the name that's made up for a missing run.

**Growing runs.** Proved: two looks at a folder only count as stopped if they agree, no writer was found, and the settling time has passed. No run that's on the rerun list or given up has the values of a folder that fits and doesn't count as stopped. That also holds with a value replaced by a longer number that it was found to be cut from. Such a folder that doesn't fit keeps off both lists each run whose values were found in its name. Only tested: finding those numbers and values, listing the folders, and taking the looks. The tests change a file's size, time, identity and name one at a time, and fail each disk call in turn. A write that changes none of those can only be seen while the file is open.

**The rerun list.** Proved, from what was seen in the folders: whether each run is done, missing, failed, running or unreadable. Each missing or failed run is either on the list, once and with that state, or given up, and never both. No other run is either, so never one that finished in any folder whose name fits. Only tested: finding the files, telling them from those of a linked run or an earlier try, finding where a broken link points, knowing a core dump, and finding the words and their denials in the logs.

**Expected outputs.** Proved, from what was seen in the folders: with `--expect`, they're the ones that were given. Otherwise they're the ones that at least half of the voting runs have, with one vote for each run, and the rest are the ones that under half have. In a given grid, more tries change no run's state if the same was seen in each as in an earlier try of its run. Only tested: telling which output a file is, and the order of the two lists.

**Giving up.** Proved, from what was seen in the folders: a run's tries are the sum over its folders, each counted once and as at least one. A run is given up just when it has failed and has at least `--max-tries` tries, and so never without that option. Only tested: counting the jobs in a folder, telling that two names lead to one folder, and choosing the latest folder.

**The exit code.** Proved: it follows the table above, given the runs' states and what was seen of the folders. Only tested: telling which folders are named like runs, and noticing one that appears during the survey.

**Regions.** Proved: each region has only missing or failed runs, and together they have them all. Only tested: that they're few. They're found greedily, so they may not be the very fewest.

**What's printed.** The sentences and the CSV are only tested. For generated sweeps, a test reads them back into runs, and compares those with the sweep.

The build refuses any code that writes a file.

A survey of 90,000 small folders took 5 seconds and 70 MB, plus the watch.
