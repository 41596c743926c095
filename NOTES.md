# Notes

## Open questions
- **What does a finished run leave behind?** The spec names no files. Unless told, the program expects the files that at least half of the runs have, and looks in the logs for a few words that mean a crash. A run that was cut short without a word, and left part of each file, is only caught with `--success`.
- **How are the folders named?** The spec gives no form, so it's inferred from the names, printed, and can be overridden.
- **How long may a live run stay silent?** We assume 5 minutes, unless it has a file open for writing on this machine.

## Rules that must always hold
1. A run whose files are still growing is never on the rerun list.
2. The rerun list has every missing or failed run, once, and nothing else.
3. Each region contains only missing or failed runs.
4. Together, the regions cover all the missing and failed runs.
5. Different spellings of one decimal value are one setting, and different values never are.
6. A survey changes nothing in the result folders.
