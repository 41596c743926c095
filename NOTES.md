# Notes

## Open questions
- **Should a finished retry count as done if it links to a try that can't be listed?** The link has to be watched for growth, so the retry is unreadable too, as it is with a link to such a run with other settings. Its run is then left alone, where without the link it would be done. We keep that, since the retry isn't known to have stopped, and so isn't judged either way.

## Rules that must always hold
1. A run with a growing file, in any try, is neither on the rerun list nor given up.
2. Every missing or failed run is either on the rerun list or given up, once and never both, and no other run is either. Only a failed run with at least `--max-tries` tries is given up.
3. Each region contains only missing or failed runs.
4. Together, the regions cover all the missing and failed runs.
5. Different spellings of one decimal value are one setting, and different values never are.
6. A survey changes nothing in the result folders.
7. Exit 0 means that every run is done, and no folder named like a run went unjudged.
8. Once it has stopped, a try that leaves the same files as an earlier try of its run changes no run's state.
9. A link to the whole folder of another try never decides whether a folder finished or failed.

## Other rules
- A region is an unbroken range of values for each setting. Regions may overlap, so their counts may add up to more than the rerun list. None is covered by the others, and none includes a running or unreadable run.
- If several folders have the same settings, the run is running if any of them is, or else done if any is, or else unreadable if any is, or else failed.
- Retry suffixes (`_retry` or `_rerun`, then optional digits) all come off a name before the pattern is inferred or matched, unless the whole name fits a given `--pattern`. It's all or none, so `V20_retry1_retry` doesn't fit `V{V}_retry{n}`.
- A failed run is reported by its latest folder: the one with the most suffixes, then the highest number in the last (none is 1), then the first by name. Suffixes count there even if the pattern's `*` took them in.
- Each distinct job number in a folder is a try, so `7` and `007` are one. Only the highest one's job logs are judged, but all are watched for growth. A core dump, at any depth, doesn't count if it was last written strictly before some earlier try's job log.
- A broken link that's named as a job log is a try if it points outside the sweep, since that job may be writing there. It has no time to compare a core dump with. Any other broken link is no try.
- A run's tries are added up over its folders that fit, and each is at least one. Names that lead to one real path count once. A job log that was copied into a second folder counts in both.
- With `--list`, a run that's given up goes to standard error as `holes: given up: ` and its line.
- A folder whose name doesn't fit the pattern is listed, and never makes a run done or failed. But while it's growing or unreadable, it keeps off the rerun list each run whose values are all in its name, as `V20_d25_old` does. It may leave out a setting that never varies. Signs are ignored there, and a `p` counts both as a decimal point and as a letter. What was added before or after the pattern may look like more of a number, so `V20_d1.8Xk` counts as both `d1.8` and `d1`.
- A name that leaves out a setting that never varies isn't named like a run if it's just words that the pattern lacks and then one number. So beside `V20_d1` and `V30_d1`, `V20_retry` and `old_V20` are, but `plots20` and `retry20` aren't. They all hold the run back while they grow.
- A folder named like a run is unreadable if it holds a broken link that points outside the sweep, even beside a failure word or a core dump. While it's seen to be growing, it's running.
- A folder named like a run that's unreadable isn't known to have stopped. So it isn't in the count under "Worth checking", and makes the exit code 3, unless that's 1.
- A folder that fits by cutting a number short, as `V20_d1.5` fits `V{V}_d{d}.*` with d = 1, is judged as it's read. But while it's growing or unreadable, it also keeps off the list the run that the whole number names. The cut may be at either end. Another setting's value is never part of the number, and nor is a lone dash or dot before it, unless that starts the name.
- The grid comes from the folders that are there at the start. One that appears or goes during the survey counts as running. If it brings a new value, it's treated as one that doesn't fit, but is always listed under "Left alone", and makes the exit code 3, unless that's 1.
- Values are exact decimals, so 0.3 and 0.30000000000000004 differ. Units aren't converted, a comma isn't a decimal point, and an exponent has at most three digits.
- The inferred pattern is the one that fits the most names, and those that differ only in their retry suffixes count as one. In a tie, the form that has more runs wins.
- In an inferred pattern, the dash in `V-20` is a separator, unless other names have none there. The dot in `V.20` is a decimal point. The `p` in `3p5` is a decimal point, unless settings are run together, as in `v20p3n25`.
- In a pattern, a `*` takes as little as it can, and a value as much as lets the rest fit. So `*{V}V` reads `run-20V` as -20, and `*-{V}V` reads it as 20.
- A missing run's folder is named with each value's commonest spelling, and nothing in place of a `*`.
- The inferred outputs, and those under "Under half of the runs have…", are ordered by how many runs have them, and then by name.
- Inferred outputs ignore the numbers in file names, with their signs and points, so any `frame_*.vtk` will do. Hidden files and `*.err` are never inferred.
- `--expect` and `--log` match a file's name or its path in the run, with `*` and `?`. Words match whole, in any case and in any color. A terminal's code parts two words, but isn't the space or hyphen of a denial. A file with a NUL in its first 16 bytes isn't searched.
- Every log in a folder counts, even one left by an earlier try, unless `--job-log` names it as an earlier try's.
- Links are followed, except those that lead to a folder above them or above the runs. Such a link, or one that's broken or goes round in a circle, makes a run unreadable if it stands in place of the run, and inside a run is a missing file, unless it's a broken one that points outside the sweep (see README.md).
- Where a broken link points is found by following every link on the way. A run's own folder counts as inside the sweep, even if it's on another disk. If several links point outside, the first is named.
- A subfolder's files count under its own name and under each link to it. A link that can be reached by several paths is only followed by the one with the fewest links, among those that count in judging.
- A folder that fits is left out of judging another wherever it's behind a link, even one to the folder above it. That goes for the broken links of a folder named like a run, too. A real subfolder is only left out if it's a run with other settings.
- A file that's dated in the future counts as just written. `--settle 0s` turns the test of age off altogether.
- Where an inference looks doubtful, the report says so under "Worth checking". With `--list`, that and the folders that were left alone or don't fit go to standard error.
