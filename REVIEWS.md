# Reviews

## 2027-01-07, at 15e4d9d: no bug found

### What was tried
All of it ran on the built program.
- 4,000 random wafers and lots against a new model, written from README.md and NOTES.md. They had ties, overlaps, strays, warm-ups, shuffled columns, CR LF and streams cut at any byte. Every report, exit code and warm-up count matched, and so did README.md's examples.
- About 150 odd inputs and options: numbers in other forms, byte-order marks, lone CRs, NULs, quotes, repeated headers, near misses of `end`, and odd IDs. None was misread.
- Pipes, including one that sent a byte at a time, and a stream given twice or through a link. Files that grew, shrank, or were edited, replaced or removed as they were read.
- Odd `--out` paths, two merges into one folder, a rerun after a kill, SIGTERM during a large lot, `nohup`, a failed write and too few file handles. No part of a report was left behind.
- A million dies, retests of one die, ties or strays, and 2,000 wafers or 4,096 sites. Each took under 3 s. A lot of 25 wafers with 400,000 dies each took 12 s and 2.5 GB.

### For the owner to decide
These could hurt a user, but follow the rules as they're written. Rows are `site,touchdown,x,y,bin`. Site 1 covers die 0,0, bin 1 passes, and bin 8 is a contact failure.

**A bad die can be mapped as a pass:**
1. **A lost retest.** Without `--require-end`, a stream that stops after `1,1,0,0,1` gives a pass and exit 0. So does a plain file to which `1,2,0,0,5` is added after it was read, while the merge still waits on a pipe. Should `--require-end` be the default?
2. **A cut line that a filter completes.** If a tester dies partway through `1,1,0,0,17`, and its output goes through `grep`, the merger gets `1,1,0,0,1` with a newline. That gives a pass and exit 0. With `--require-end` the exit is 4, but map.csv still has the pass. The merger can't see the cut, so rule 10 in NOTES.md holds only if nothing adds a newline. Should an unfinished stream's last row be trusted?
3. **Two wafers' streams, without `--lot`.** One's `1,1,0,0,8` and the other's `1,1,0,0,1` give a pass and exit 0.
4. **A mistyped ID.** A hard fail under `w1` leaves W1's die as a pass, and its yield at 100.00. The exit is 1, as for any conflict. Should a stray give exit 4?

**The warm-up isn't wholly left out, as its ticket asked.** These are the open questions in NOTES.md, tried with `--warm-up 2`:

5. **A warm-up hard fail still gives a die its bin.** `1,1,0,0,5` and then `1,3,0,0,1` give bin 5 and exit 1, where the ticket's words give a pass and exit 0. SPEC.md says that a retest never replaces a hard fail, so the two clash. If the retest is a contact failure, `1,3,0,0,8`, the die is scrapped on the cold result alone, with exit 0 and no message.
6. **A warm-up pass can still be a conflict.** `1,1,0,0,1` and then `1,3,0,0,8` give exit 1, and standard error also calls that pass "left out".

**Exit 0 can hide a mistake:**

7. **A copy of a stream is counted again.** Giving a file and its copy doubles its counts in contacts.csv, with exit 0. README.md advises keeping a copy of each pipe, so there may well be one to give by mistake.
8. **A die that was never measured isn't owed.** `1,1,0,0,8` with no retest gives exit 0, and the die counts as tested in the yield.

## 2027-01-07, at dd851e8: no bug found in a second review

### What was tried
All of it ran on the program that `stet release` builds, and is aimed where the first review didn't look.
- 20,000 inputs with one character added, dropped or replaced, at every place in a map, a lot's list and a stream. Also 16,000 spellings of a bin, against exact arithmetic. Each was read as written or refused, and none left a folder behind.
- Up to 4,096 live pipes, opened in reverse and written in turn, also under a soft limit of 1,024 files. 64 of them on one core. Writers that race the merger's start, share a pipe or reopen it. A terminal, one that hangs up, a socket (refused, with exit 2) and process substitution.
- Repeated options, closed or full standard streams, and `..` after a link. During a merge: making the `--out` folder, removing its unfinished copy, and stopping and resuming the process. Running out of memory gives exit 102 and no reports, and leaves the hidden unfinished folder.
- Coordinates in steps of 4,096 to 2^52, 4,096 sites on every die, 500,000 results on one die with a warm-up, 500,000 stray IDs, and a lot on the wrong map. Each took under 2 s. Many sites together with many bins are slow: see 15.

### For the owner to decide
These go on from the list above, with the same rows, sites and bins. None breaks a rule as it's written.

**A die can be mapped as a pass that shouldn't be, even with `--require-end`:**

9. **A lot whose touchdowns don't restart gets a warm-up on its first wafer only.** README.md says that the numbers *may* restart. With `--warm-up 1`, the rows `W1,1,1,0,0,1`, `W1,1,2,0,0,1` and `W2,1,3,0,0,1` pass W2's die on that wafer's very first touchdown. The exit is 0, and "1 warm-up result left out" looks as if all is well. Should it warn of a wafer that has results, but none from the warm-up?
10. **One `end` vouches for every site on a shared pipe.** Site 1 sends `1,1,0,0,1` and is killed before its retest, `1,2,0,0,5`. Site 2 reports on its own die, and writes `end` to the same pipe. That gives a pass and exit 0. NOTES.md lets a stream carry several sites, and nothing says that it needs one writer.
11. **A second reader takes rows from a pipe.** A merge had read `1,1,0,0,1` when the command was started again with another `--out`. The tester then sent `1,2,0,0,5` and `end`. In 23 of 40 tries the second merge took the hard fail and gave exit 2, and the first saved a pass with exit 0. Should a merge lock its pipes, or README.md warn of this?
12. **A map that's cut between two lines looks whole.** If it loses the row `0,0,2`, then `2,1,0,0,5` is listed as outside its footprint, and `1,1,0,0,1` passes the die, with exit 1. A map with only a header is accepted too, and gives exit 0 if the streams have no results.
13. **The last `--warm-up` wins, with no message.** `--warm-up 2 --warm-up 0` passes `1,1,0,0,1` with exit 0, so a wrapper script's setting can be overridden. The same goes for `--lot` and `--out`. Should a repeat give exit 2?

**Testing can be held up:**

14. **README.md's way of keeping a copy needs the merger to be running.** If the merger has already stopped, as on another stream's damage, then a site that starts `tester | tee -p site1.csv > site1.pipe` blocks, and site1.csv isn't made. A site that had already started does keep its whole copy.
15. **The time grows with sites × bins in use × wafers.** A lot of 25 wafers with 40,000 dies each, from 4,096 sites, took 1.6 s with 16 bins, 5 s with 1,000, 46 s with 10,000 and 176 s with 32,767. It isn't counted as a bug, since a real wafer is unlikely to have dies in thousands of different bins.
