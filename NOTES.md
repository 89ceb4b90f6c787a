# Notes

## Open questions about the spec
None.

## Rules that must always hold
With `--lot`, rules 1 to 10 hold for each listed wafer, its results and its reports.

1. At every step of the merge, each die on the map has exactly one final bin, or is untested.
2. At every step, the summary's counts equal the map's totals.
3. A die's final bin is one that was really reported for that die.
4. A later retest replaces a contact failure, but never a hard fail, even one from the warm-up. No die is shipped as good if one of its own sites failed it hard, or on the strength of a warm-up pass.
5. A result from a site whose footprint doesn't cover the die never changes the map, and is always listed as a conflict, even in the warm-up.
6. No contradiction is hidden: a pass or a hard fail that disagrees with the die's final bin is listed, with both sites and both touchdowns, even if it's from the warm-up.
7. The same streams and the same `--warm-up` give the same files, whichever site is faster.
8. Exit code 0 or 1 means that nothing is missing. Every site reported on every die that it covers, after any warm-up. With `--require-end`, every stream reached its `end`. With `--warm-up`, every wafer with a tested die had a warm-up result.
9. missing.csv lists each owed result, each unfinished stream and a missing warm-up once, and nothing else.
10. A line that was cut off never gives a die a bin, so long as it reaches the merger with no newline. A filter such as `grep` adds one, and the merger then can't tell that the line was cut.
11. No wafer's results affect another's reports. A wafer's four reports are, byte for byte and ties included, what a run without `--lot` gives once the other wafers' rows and the `wafer` column are deleted from the streams.
12. Every count for a lot equals the sum of its wafers' counts.
13. No result is lost or counted for two wafers: it goes to the wafer that it names, or to strays.csv if the lot doesn't list that wafer.
14. A lot's reports, and all of its wafers', are saved together or not at all.
15. A merge never saves reports that lack a row because another merge took it.
16. No option's value is silently replaced by another.

## Other rules

### Results
- All the sites share one count of touchdowns on a wafer, and "later" goes by that, never by the order of arrival.
- A row's `site` says whose result it is, whichever stream carries it.
- The line that breaks a tie is counted with blank lines, but without the rows of other wafers and strays. A message about damage gives the line's real number.
- Two different passing bins contradict each other, and so do two different hard fails.

### Input
- An input needs its header, with exactly its columns in any order. An unknown column is refused, so that two wafers' dies aren't mixed. Without `--lot`, that includes `wafer`.
- Blank lines are skipped, but a line of spaces isn't blank. A line may be as long as the CSV library's limit of 1 MiB.
- Sites, touchdowns and bins are whole numbers, and coordinates may be negative. A number may be padded, or be written as in +5 or 5.0.
- A wafer's ID may be in CSV's quotes, but it can't be padded. An ID that isn't valid is damage in a stream too, and not a stray.
- A map or a lot's list whose last line has no newline is damaged, since that line could have been cut off.
- Even with `--require-end`, a line that's over the limit is damage, whether or not it was cut off. So is a cut line after `end`, even a lone CR, and so is an `end` before the header.
- A stream has no time limit. It's read until it closes, even after its `end`, since damage could follow.
- The map, the lot's list or a stream has changed if its size or modification time differs at the end of its read, even if it has only grown. Renaming or removing it isn't a change. An edit that keeps both the size and the time goes unnoticed.

### Other merges
- Any input that isn't a plain file is kept from other merges as a pipe is, even a map, a lot's list, a terminal or a device. If it can't be locked, it's refused.
- A merge locks all its streams before it reads any, and lets go of each as it ends. Of merges that start at once on the same pipes one runs, unless they name them in different orders, when all may be refused.
- An output folder that exists or can't be made is refused before any stream is opened. So a second merge with the same `--out` gives exit 3, even on the same pipes.

### Output
- conflicts.csv is in the order of touchdowns. Ties go by site, line, bin, y and then x.
- The summary's sites and bins are in numerical order.
- A stream's name in missing.csv has the bytes that it was given in, with CSV's quotes if it needs them.
- In a lot's total of missing rows, an unfinished stream counts once for each wafer.
- Two IDs that differ only in case need a disk that tells their folders apart. On any other, the lot can't be saved.
- The reports and their folder get the permissions that the umask allows.
- Ctrl-C, SIGTERM or a hang-up while the streams are being read leaves no unfinished folder.
