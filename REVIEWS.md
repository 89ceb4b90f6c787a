# Reviews

## 2027-01-07, at 15e4d9d: no bug found

### What was tried
All of it ran on the built program.
- 4,000 random wafers and lots against a new model, written from README.md and NOTES.md. They had ties, overlaps, strays, warm-ups, shuffled columns, CR LF and streams cut at any byte. Every report, exit code and warm-up count matched, and so did README.md's examples.
- About 150 odd inputs and options: numbers in other forms, byte-order marks, lone CRs, NULs, quotes, repeated headers, near misses of `end`, and odd IDs. None was misread.
- Pipes, including one that sent a byte at a time, and a stream given twice or through a link. Files that grew, shrank, or were edited, replaced or removed as they were read.
- Odd `--out` paths, two merges into one folder, a rerun after a kill, SIGTERM during a large lot, `nohup`, a failed write and too few file handles. No part of a report was left behind.
- A million dies, retests of one die, ties or strays, and 2,000 wafers or 4,096 sites. Each took under 3 s. A lot of 25 wafers with 400,000 dies each took 12 s and 2.5 GB.

### For the owner to decide
These could hurt a user, but follow the rules as they're written. Rows are `site,touchdown,x,y,bin`. Site 1 covers die 0,0, bin 1 passes, and bin 8 is a contact failure.

**A bad die can be mapped as a pass:**
1. **A lost retest.** Without `--require-end`, a stream that stops after `1,1,0,0,1` gives a pass and exit 0. So does a plain file to which `1,2,0,0,5` is added after it was read, while the merge still waits on a pipe. Should `--require-end` be the default?
2. **A cut line that a filter completes.** If a tester dies partway through `1,1,0,0,17`, and its output goes through `grep`, the merger gets `1,1,0,0,1` with a newline. That gives a pass and exit 0. With `--require-end` the exit is 4, but map.csv still has the pass. The merger can't see the cut, so rule 10 in NOTES.md holds only if nothing adds a newline. Should an unfinished stream's last row be trusted?
3. **Two wafers' streams, without `--lot`.** One's `1,1,0,0,8` and the other's `1,1,0,0,1` give a pass and exit 0.
4. **A mistyped ID.** A hard fail under `w1` leaves W1's die as a pass, and its yield at 100.00. The exit is 1, as for any conflict. Should a stray give exit 4?

**The warm-up isn't wholly left out, as its ticket asked.** These are the open questions in NOTES.md, tried with `--warm-up 2`:

5. **A warm-up hard fail still gives a die its bin.** `1,1,0,0,5` and then `1,3,0,0,1` give bin 5 and exit 1, where the ticket's words give a pass and exit 0. SPEC.md says that a retest never replaces a hard fail, so the two clash. If the retest is a contact failure, `1,3,0,0,8`, the die is scrapped on the cold result alone, with exit 0 and no message.
6. **A warm-up pass can still be a conflict.** `1,1,0,0,1` and then `1,3,0,0,8` give exit 1, and standard error also calls that pass "left out".

**Exit 0 can hide a mistake:**

7. **A copy of a stream is counted again.** Giving a file and its copy doubles its counts in contacts.csv, with exit 0. README.md advises keeping a copy of each pipe, so there may well be one to give by mistake.
8. **A die that was never measured isn't owed.** `1,1,0,0,8` with no retest gives exit 0, and the die counts as tested in the yield.
