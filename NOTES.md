# Notes

## Open questions about the spec
None.

## Rules that must always hold
With `--lot`, rules 1 to 10 and 15 hold for each listed wafer, its results and its reports.

1. At every step of the merge, each die on the map has exactly one final bin, or is untested.
2. At every step, the summary's counts equal the map's totals.
3. A die's final bin is one that was really reported for that die.
4. A later retest replaces a contact failure, but never a hard fail, even one from the warm-up. A die that one of its own sites failed hard is never shipped as good.
5. A result from a site whose footprint doesn't cover the die never changes the map, and is always listed as a conflict, even in the warm-up.
6. No contradiction is hidden: a pass or a hard fail that disagrees with the die's final bin is listed, with both sites and both touchdowns, even if it's from the warm-up.
7. The same streams and the same `--warm-up` give the same files, whichever site is faster.
8. Exit code 0 or 1 means that every site reported on every die that it covers, after any warm-up, and, with `--require-end`, that every stream reached its `end`.
9. missing.csv lists each owed result, each unfinished stream and a missing warm-up once, and nothing else, whichever site is faster.
10. A line that was cut off never gives a die a bin.
11. No wafer's results affect another's reports. A wafer's four reports are, byte for byte and ties included, what a run without `--lot` gives once the other wafers' rows and the `wafer` column are deleted from the streams.
12. Every count for a lot equals the sum of its wafers' counts.
13. No result is lost or counted for two wafers: it goes to the wafer that it names, or to strays.csv if the lot doesn't list that wafer.
14. A lot's reports, and all of its wafers', are saved together or not at all.
15. No die is shipped on the strength of a warm-up pass.
16. A merge never saves reports that lack a row because another merge took it.
17. With `--warm-up`, exit code 0 or 1 means that every wafer with a tested die had a warm-up result.
18. No option's value is silently replaced by another.

## Other rules
- All the sites share one count of touchdowns on a wafer, and "later" goes by that, never by the order of arrival.
- A stream with a column that the merger doesn't know is refused, so that two wafers' dies aren't mixed. Without `--lot`, that includes `wafer`.
- Results with the same touchdown number are taken in the order of their sites, and then of their lines. If one site's results come in two streams, the lines can tie too, and the lower bin is then taken first.
- In a lot, the line that breaks a tie is counted without the rows of other wafers and strays, but with blank lines. A message about damage gives the line's real number.
- A wafer's ID may be in CSV's quotes, but it can't be padded. An ID that isn't valid is damage in a stream too, and not a stray.
- A stray is on none of the lot's wafers, so it's never a conflict, even if its site doesn't cover that place on the map.
- Two IDs that differ only in case need a disk that tells their folders apart. On any other, the lot can't be saved.
- The totals that standard error gives for a lot are its conflicts, its strays and the rows of its missing.csv files. An unfinished stream counts once for each wafer, as it does in yield.csv.
- A contact failure never replaces a pass, unless that's a warm-up pass, which is then listed as a contradiction. From a site that covers the die, a contact failure is never a conflict. Nor is a result that repeats the die's final bin.
- A die with only warm-up results is untested, even if one is a hard fail. It has no final bin for them to contradict, so they aren't conflicts.
- A warm-up hard fail that gives its die a bin still isn't in contacts.csv, and its site still owes a result.
- The count of warm-up results that were left out has those on dies that their sites cover, even if they're listed as contradictions, but not a hard fail that gives its die a bin. A result from outside its site's footprint is treated the same at any touchdown, so it isn't counted.
- One warm-up result of any kind, from one site that covers its die, is enough to spare a wafer its `no_warm_up` row.
- Warm-up rows still count as lines when a tie is broken.
- Two different passing bins contradict each other, and so do two different hard fails.
- A row's `site` says whose result it is, whichever stream carries it. The same stream can't be given twice.
- Sites, touchdowns and bins are whole numbers from 0. Coordinates may be negative. A number may be padded, or be written as in +5 or 5.0.
- An input needs its header, with exactly its columns in any order. Blank lines are skipped, and a line may be as long as the CSV library's limit of 1 MiB.
- One damaged line ends the merge with nothing saved, since it could have been a hard fail. So does a read that fails. A last line with no newline is damage too, since bin 17 could have been cut to bin 1, unless it's in a stream that `--require-end` lists as unfinished.
- Even with `--require-end`, a line that's over the limit is damage, whether or not it was cut off. So is a cut line after `end`, even a lone CR, and so is an `end` before the header. A line of spaces isn't blank.
- A stream is read until it closes, even after its `end`, since damage could follow.
- A stream's name in missing.csv has the bytes that it was given in, with CSV's quotes if it needs them.
- The map, the lot's list or a stream has changed if its size or modification time differs at the end of its read, even if it has only grown. Renaming or removing it isn't a change. An edit that keeps both the size and the time goes unnoticed.
- Any input that isn't a plain file is kept from other merges as a pipe is, even a map, a lot's list, a terminal or a device. If it can't be locked, it's refused.
- A merge locks all its streams before it reads any, and lets go of each as it ends. Of merges that start at once on the same pipes one runs, unless they name them in different orders, when all may be refused.
- A stream has no time limit, and a silent one holds up no other.
- map.csv follows the input map's order, and conflicts.csv is in the order of touchdowns. Conflicts that tie in touchdown, site, line and bin are in the order of y, and then of x.
- The summary leaves out empty bins, but has a total for every site on the map. Its sites and bins are in numerical order.
- The reports and their folder get the permissions that the umask allows.
- An output folder that exists or can't be made is refused before any stream is opened. So a second merge with the same `--out` gives exit 3, even on the same pipes.
- Ctrl-C, SIGTERM or a hang-up while the streams are being read saves nothing, and leaves no unfinished folder.
