# touchdown-merge

A wafer is probed by several test sites at once, and each site streams its results as it goes. Some dies are retested, and some are tested by two sites. This program merges the streams, so that each die has one final bin or is marked untested. It reads them all at once, from files or pipes, for one wafer or for [a whole lot](#a-whole-lot). When they've all ended, it saves the final map, a summary, a list of conflicts and a list of what's missing.

The rules for merging are [proved](#whats-proved). Reading the input and saving the files are [only tested](#whats-only-tested).

## Merging a wafer
Build the program first:

    stet release -o out/touchdown-merge

The examples on this page run as shown, in order, from this folder. Type the lines that begin with `$`.

A merge needs a wafer map, which says which sites cover each die, and the sites' streams. Here site 1 fails to make contact with die 0,0, which is bin 8, and then retests it. Both sites cover die 1,0.

    $ cat example/map.csv
    x,y,site
    0,0,1
    1,0,1
    1,0,2
    2,0,2
    3,0,2
    $ cat example/site1.csv
    site,touchdown,x,y,bin
    1,1,0,0,8
    1,2,0,0,1
    1,3,1,0,1
    end
    $ cat example/site2.csv
    site,touchdown,x,y,bin
    2,1,2,0,1
    2,2,3,0,5
    2,4,1,0,1
    end

This merges them into the new folder `merged`. It exits with 0, since nothing conflicts and nothing is missing:

    $ out/touchdown-merge --contact 8 --require-end --out merged \
        example/map.csv example/site1.csv example/site2.csv
    $ echo $?
    0

map.csv has each die's final bin, and the result that it came from:

    $ cat merged/map.csv
    x,y,bin,kind,site,touchdown
    0,0,1,pass,1,2
    1,0,1,pass,1,3
    2,0,1,pass,2,1
    3,0,5,hard_fail,2,2

summary.csv counts the dies in each bin, for the wafer and then for each site. A site's dies are those whose final bin came from it, so the sites add up to the tested dies:

    $ cat merged/summary.csv
    site,bin,kind,dies
    all,1,pass,3
    all,5,hard_fail,1
    all,,untested,0
    all,,total,4
    1,1,pass,2
    1,,total,2
    2,1,pass,1
    2,5,hard_fail,1
    2,,total,2

### Options
- `--contact BIN` names a bin that means a contact failure, and `--pass BIN` one that means a good die (bin 1 if you name none). Both can be repeated. Every other bin is a hard fail.
- `--out FOLDER` names a new folder, inside one that exists. To run an example again, remove its folder first.
- `--require-end` makes the merge incomplete unless each stream finishes with the line `end`. **Without it, [a lost retest goes unnoticed](#streams-that-stop-early).**
- `--lot FILE` merges [a whole lot](#a-whole-lot), and `--warm-up N` leaves out [the first touchdowns](#warm-up-touchdowns).

A second `--warm-up`, `--lot` or `--out` gives exit 2, even with the same value.

### Exit codes
| Exit code | Meaning |
|-|-|
| 0 | It saved the reports, nothing is missing, and there are no conflicts. |
| 1 | It saved the reports, nothing is missing, and there are conflicts. |
| 2 | An option is wrong, or an input is damaged, changed as it was read, can't be read or is a pipe that another merge is reading. Nothing was saved. |
| 3 | The reports couldn't be saved. |
| 4 | It saved the reports, but the merge is incomplete: see missing.csv. There may be conflicts too. |

### A die's final bin
1. If the die has a hard fail, it keeps the earliest one.
2. Otherwise, if it has a pass, it keeps the earliest one.
3. Otherwise it keeps its latest contact failure. With no results, it's untested.

Results from the same touchdown are taken in the order of their sites, then of their lines, and then of their bins.

## Conflicts and missing results
In this other stream, site 2 disagrees with site 1 about die 1,0. It reports on die 0,0, which it doesn't cover, but not on die 3,0, which it does. That last result is missing, so the exit code is 4:

    $ cat example/site2_faulty.csv
    site,touchdown,x,y,bin
    2,1,1,0,5
    2,3,2,0,1
    2,4,0,0,6
    end
    $ out/touchdown-merge --contact 8 --require-end --out merged-faulty \
        example/map.csv example/site1.csv example/site2_faulty.csv
    touchdown-merge: 2 conflicts, listed in conflicts.csv
    touchdown-merge: the merge is incomplete, and missing.csv lists what it lacks
    $ echo $?
    4

conflicts.csv has each result that was set aside, and the one that its die kept. The reason is `contradiction`, `outside_footprint` or `not_on_map`:

    $ cat merged-faulty/conflicts.csv
    x,y,reason,bin,kind,site,touchdown,kept_bin,kept_kind,kept_site,kept_touchdown
    1,0,contradiction,1,pass,1,3,5,hard_fail,2,1
    0,0,outside_footprint,6,hard_fail,2,4,1,pass,1,2

missing.csv lists what the merge lacks. If it has any row, the merge is incomplete, and the other reports are made from the results that did arrive:

    $ cat merged-faulty/missing.csv
    reason,stream,site,x,y
    no_result,,2,3,0

Its rows come in this order:
1. Each [unfinished stream](#streams-that-stop-early) has a row such as `unfinished,b.csv,,,`. These are in the command line's order, and name the streams as they were given.
2. The row `no_warm_up,,,,` says that the wafer [lacks its warm-up](#warm-up-touchdowns).
3. Each result that's still owed has a `no_result` row, in map.csv's order and then by site. A site owes a result for each die that it covers. Any bin will do, even a contact failure, but another site's result won't, and nor will a warm-up result.

## Merging while a site is testing
Use a pipe for a site that's still testing. A pipe can't be read again, and a merge that's refused saves nothing, so **keep a copy of each pipe.** Here `tester` stands in for site 1's test program. First make the pipe, and start the merge:

    $ tester() { cat example/site1.csv; }
    $ mkfifo site1.pipe
    $ out/touchdown-merge --contact 8 --require-end --out merged-live \
        example/map.csv site1.pipe example/site2.csv & merger=$!

Have the tester write the copy, and feed the pipe from that with GNU `tail`:

    $ : > site1.csv
    $ tester >> site1.csv & pid=$!
    $ tail -c +1 -f --pid=$pid site1.csv > site1.pipe &
    $ wait $pid

Then wait for the merge, and remove the pipe. The reports are the same as the first example's:

    $ wait $merger; echo $?
    0
    $ rm site1.pipe
    $ diff -r merged merged-live

The tester never waits for the merger, so it finishes and its copy is whole even if the merger stops or never starts. A merger that's running gets every row. If none has opened the pipe, the `tail` job goes on waiting, and gives this run's rows to the next merge that does. **So make a new pipe for each run,** and if no merge is coming, end that job with `kill $!`.

A pipe that another merge is reading is refused at once, with exit 2, and the other merge carries on undisturbed. A merge that has ended, even by a kill, keeps nobody out, and two merges may read the same plain file. **Any other program that reads the pipe, such as `cat`, still takes rows from the merge,** which may not notice.

## A whole lot
`--lot FILE` merges all of a lot's wafers in one run, on the one map. FILE lists the wafers, and each row of a stream names its wafer. Here site 2 mistypes W1 as w1 in its last result:

    $ cat example/lot/wafers.csv
    wafer
    W2
    W1
    $ cat example/lot/map.csv
    x,y,site
    0,0,1
    1,0,1
    2,0,2
    3,0,
    $ cat example/lot/site1.csv
    wafer,site,touchdown,x,y,bin
    W1,1,1,0,0,8
    W1,1,2,1,0,1
    W1,1,3,0,0,1
    W2,1,1,0,0,5
    W2,1,2,1,0,8
    end
    $ cat example/lot/site2.csv
    wafer,site,touchdown,x,y,bin
    W2,2,1,2,0,1
    W1,2,1,2,0,1
    w1,2,4,2,0,5
    end
    $ out/touchdown-merge --contact 8 --require-end --lot example/lot/wafers.csv --out merged-lot \
        example/lot/map.csv example/lot/site1.csv example/lot/site2.csv
    touchdown-merge: 1 stray, listed in strays.csv
    $ echo $?
    1

A result for a wafer that FILE doesn't list is a *stray*. The exit code is 4 if any wafer's missing.csv has a row, else 1 if there's any conflict or stray, as in this example, and else 0. Exits 2 and 3 outrank those. Standard error gives the lot's totals of conflicts, strays and missing rows, where they aren't zero. Everything is saved together or not at all.

Each listed wafer, even one with no results, gets the four reports in `wafers/ID/`. They're what a run without `--lot` gives once the other wafers' rows and the `wafer` column are deleted from the streams. So an unfinished stream is in every wafer's missing.csv.

Beside `wafers` are four reports on the lot. summary.csv has the form above, with the counts added over all the wafers.

yield.csv has each wafer, in FILE's order, and then their sum. The kinds count final bins. `yield` is the passes as a percentage of the tested dies, with halves rounded up, and is empty if none was tested. The last two columns count the rows of the wafer's conflicts.csv and missing.csv:

    $ cat merged-lot/yield.csv
    wafer,dies,pass,hard_fail,contact,untested,yield,conflicts,missing
    W2,4,1,1,1,1,33.33,0,0
    W1,4,3,0,0,1,100.00,0,0
    all,8,4,1,1,2,66.67,0,0

contacts.csv counts each site's results on dies that it covers, kept or not, after any warm-up, and the contact failures among them. So it shows a dirty needle even where retests have replaced its failures, as one did on W1:

    $ cat merged-lot/contacts.csv
    wafer,site,results,contact_failures
    W2,1,2,1
    W2,2,1,0
    W1,1,3,1
    W1,2,1,0
    all,1,5,2
    all,2,2,0

strays.csv has each stray, as often as it arrived, sorted by its columns. **A stray counts in no other report,** so this hard fail under a mistyped ID leaves W1's die 2,0 as a pass:

    $ cat merged-lot/strays.csv
    wafer,touchdown,site,x,y,bin
    w1,4,2,2,0,5

## Warm-up touchdowns
`--warm-up N` leaves out the results whose touchdown number is N or lower, on every wafer. N is a whole number from 0. **It needs touchdowns that restart on each wafer,** since the merger can't know where a wafer began.

- A die gets its bin from its other results. If it has none, it's untested, even if a warm-up result was a hard fail.
- A site still owes a result for a die on which it has only warm-up results, so a forgotten retest gives exit 4.
- contacts.csv doesn't count them.
- A wafer that has results, but none from touchdown N or lower, gets the row `no_warm_up,,,,` in its missing.csv, and so gives exit 4. Only results on dies that their sites cover count for this, and no die's bin changes.

Two things aren't left out:

- **A retest never replaces a hard fail, even one from the warm-up.** Once a die has a result from after the warm-up, its earliest hard fail is its final bin.
- **A warm-up result can still be a conflict,** and so give exit 1. It's listed if it's outside its site's footprint, or if it's a pass or a hard fail that disagrees with its die's final bin.

When the reports are saved, standard error gives the run's total, as in `3 warm-up results left out`, unless it's zero. That doesn't affect the exit code. It doesn't count a hard fail that its die kept, a result from outside its site's footprint, or a stray. Strays are listed whatever their touchdown, and a damaged line is still damage.

## The input in detail
- **The wafer map** is CSV with the columns `x,y,site`. A die has a row for each site that covers it, or one row with an empty site if none does.
- **A stream** is CSV with the columns `site,touchdown,x,y,bin`. A higher touchdown number is later. A plain file is read once, without waiting for more: it's refused if it changes during that read, and anything that's added afterward is missed.
- **A stream's last row** may be a line that's exactly `end`. Only blank lines may follow it, and the map has no such row.
- **A stream may carry several sites, but needs a single writer.** If two programs write to one pipe, one's `end` hides the other's death, and a bad die can keep its earlier pass, even with `--require-end`.

Without `--lot`, a run merges one wafer, and **two wafers' streams can't be told apart:** if they're given together they're mixed, and one wafer's pass can replace the other's contact failure.

With `--lot`, input that isn't in this form is damaged:
- **FILE** is CSV with the one column `wafer`, and is read as strictly as the map. It lists at least one wafer, and none twice.
- **An ID** is 1 to 32 ASCII letters, digits, `-` or `_`, other than `all` and `end`. IDs are compared exactly, so `7` isn't `07`.
- **Every stream** also has a `wafer` column.

A stream may carry its wafers in any order, even interleaved, and `end` finishes the whole stream. Touchdown numbers may restart on each wafer. With `--warm-up`, they have to.

### Streams that stop early
With `--require-end`, a stream that stops before a whole `end` line is unfinished, even if it stops before its header or partway through a line. Its whole rows are merged, and a line that was cut off is dropped. Without the option, a stream with no header or with a cut line is refused, and one that stops between two lines looks finished. **So without `--require-end`, a lost retest goes unnoticed,** and a bad die can keep its earlier pass.

Any other damage, a failed read, or a file that changes as it's read saves nothing, not even the other streams' results.

## Other limits
- **A copy of a stream is counted again,** so giving both a file and its copy doubles its counts in contacts.csv, and can still give exit 0.
- **A die that was never measured isn't owed,** so a contact failure with no retest can give exit 0, and its die counts as tested in the yield.
- **A map that's cut between two lines looks whole,** even if only its header is left. A hard fail from a site whose row was lost is then only listed as a conflict, and another site can pass that die.
- **The time grows with sites × bins in use × wafers.** When a lot of 25 wafers with 40,000 dies each, from 4,096 sites, was measured by hand, it took about 2 seconds with 16 bins, 5 with 1,000 and 46 with 10,000.

## What's proved
The proofs cover how results are merged, and how each report's rows are worked out and formatted. The steps around those are only tested: reading the options and the input, getting each result to the merge, and saving the right rows in the right file. The proofs don't rule out a crash or running out of memory.

**Bins.** A bin is a contact failure if it's one of the contact bins, a pass if it's one of the passing bins, and otherwise a hard fail. Taking those lists from `--contact` and `--pass` is only tested.

**The map,** after every result that's applied to it:
- A die is untested until a site that covers it reports a result from after any warm-up. From then on it has one bin, which a site that covers it reported for it.
- No result that reaches the merge is lost or repeated, and no die is added, dropped or moved.
- Each count per bin and per site, and the count of untested dies, equals the map's total.
- A later retest replaces a contact failure.
- A tested die that has a hard fail, even from the warm-up, ends as a hard fail. No later touchdown changes its bin.
- A die that has a pass from after any warm-up, and no hard fail, ends as a pass.
- Of several hard fails or passes a die keeps the earliest, and of contact failures the latest. Within a touchdown, that goes by site, then line, then bin. The warm-up's passes and contact failures have no part in this.
- With `--warm-up N`, no die is passed on a touchdown of N or lower.
- A result from outside its site's footprint changes no die and no count.

**The reports:**
- map.csv has one row for each die, in the map's order, with its x and y and the result that it kept.
- Each number in summary.csv is the map's own total. It lists each bin that has a die and each site on the map, once and in order, and no others.
- conflicts.csv lists each result from outside its site's footprint, and each pass or hard fail that disagrees with its die's final bin, even in the warm-up. It lists nothing else. Each is there as often as it arrived, in order, with the right reason and the result that its die kept.
- missing.csv lists each result that's owed once, in the map's order and then by site, and no other result. It has the `no_warm_up` row just if a warm-up was asked for, a die was tested, and no warm-up result came from a site that covers its die. That its `unfinished` rows name the right streams is only tested.
- The same results and the same warm-up give the same map.csv, summary.csv and conflicts.csv, and the same `no_warm_up` and `no_result` rows, in whatever order they arrive.
- No report is written after a read fails on an input that's already open. Refusing one that's missing, damaged or changed is only tested.

**Missing results:**
- Exit code 0 or 1 means that every site reported on every die that it covers, after any warm-up.
- With `--warm-up`, it also means that every wafer with a tested die had a warm-up result, from a site that covers that result's die.
- With `--require-end`, it also means that each stream that was read had an `end` line. Which lines count as `end`, and that all the streams are read, are only tested.
- A line with no newline never becomes a result. **But a filter such as `grep` adds a newline to a line that was cut off,** so with one between a tester and the merger, bin 17 could be read as bin 1.

**A lot.** All of the above holds for each of its wafers, and:
- After every result, each wafer has exactly the results that named it, and the rest are strays. None is lost or counted for two wafers.
- A wafer's map.csv, summary.csv, conflicts.csv, and `no_warm_up` and `no_result` rows are what it would get if its results were merged alone. That the lines which break ties are numbered the same either way is only tested.
- Each number in the lot's summary.csv is the sum of the wafers' totals. It lists each bin that has a die and each site on the map, once and in order.
- yield.csv has each wafer's own counts, in the lot's order, and then their sums. Each die is in one kind or untested, and each yield is rounded as described.
- contacts.csv's rows count just the results that arrived from each site for dies that it covers, after any warm-up, and `all` adds them up. That it has every site is only tested.
- strays.csv has each stray as often as it arrived, in order, whatever the order of arrival.

## What's only tested
Tests check these things, but no proof does:
- Each row of the CSV becomes the right die or result, with the kind that the options give its bin. Input is refused if it's damaged, or changes as it's read. The whole command is compared with a simple model on generated maps and streams, including streams that stop at any byte.
- The count of warm-up results that were left out is right. The comparisons with a model are also run with `--warm-up`, for a wafer and for a lot.
- A lot's list, and the IDs in its streams, are read correctly. On generated lots, each wafer's reports are compared byte for byte with a run of its own, and the lot's with a simple model.
- Each result reaches its wafer's map exactly once. Simulations interleave the sites and inject faults, and check the bins and the counts after every result.
- Each report is given the right rows and saved under its own name.
- The exit codes mean the rest of what this page says. For instance, a conflict or a stray never gives exit 0.
- A wafer's or a lot's reports appear together or not at all, through a kill, a power loss or a failing disk. A second merge into the same folder doesn't mix with the first.
- Two merges never share a pipe. On real pipes, a second merge arrives at every byte of a stream, and several start at once.
- The examples on this page give the answers shown. The commands for keeping a copy work whether the merger runs, starts late, pauses, stops or never starts.
- A silent site holds up no other, on 200 real pipes. Ctrl-C, SIGTERM and a hang-up save nothing.
- A wafer of a million dies from 64 sites is merged correctly. Measured by hand, it takes about 2 seconds and 280 MB.
- So is a lot of 25 wafers with 40,000 dies each, from 8 sites. Measured by hand, it takes about 2 seconds and 270 MB.
- So is a stream from each of 4,096 sites. They're all open at once, so `ulimit -Hn` has to allow that.

## What's checked as it runs
- A site, a touchdown or a bin isn't negative, no bin is both `--pass` and `--contact`, and no stream is given twice.
- A wafer's ID is valid, so it can't name a folder outside `wafers`.
- The tool reads only the files that its command line names, and writes only the `--out` folder and its unfinished copy beside it.
