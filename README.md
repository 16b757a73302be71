# contain

A Linux daemon that parses abuse reports, and keeps one source's broken mail from stalling everybody.

Complaints arrive on a Unix socket, each labeled with its source. Every source gets its own few workers out of a pool (3 of 20 by default), chosen to overlap the other sources' as little as possible. Each worker is a parser process. So a flood that hangs one source's workers leaves the others with workers of their own. The daemon then compares the crashes and timeouts, moves the likely culprit to a separate worker, and reports who else was slowed.

## Running it
`stet build` writes the program to tmp/main. With that on your PATH as `contain`:

    contain serve &
    until contain status; do sleep 1; done
    contain submit fbl.example.net examples/report.eml
    contain status
    contain results

| Command | What it does |
|-|-|
| `serve` | Runs the daemon until SIGTERM. It saves everything in `--data FOLDER` (data), and logs to standard error |
| `submit SOURCE [FILE...]` | Sends each file, or standard input, as a complaint. Prints `accepted ID` once it's on disk |
| `status` | Lists each source's workers, whether it's isolated, its complaints waiting, parsed and set aside, how many of the last are shelved, and the share of its quota that's used |
| `report` | Says why each isolated source was isolated, and who else it slowed |
| `release SOURCE` | Moves an isolated source back to its own workers |
| `results [--after POSITION]` | Prints the parsed complaints as lines of JSON, in the order that they were finished |
| `show ID`, `mail ID` | Print where a complaint stands, or its mail |
| `waiting SOURCE` | Lists a source's waiting complaints, each with the time that it began to wait |
| `aside SOURCE`, `retry SOURCE` | List a source's complaints that were set aside, or have those that aren't shelved wait again |
| `shelve SOURCE [--from ID] [--to ID] [--aside]` | Shelves a source's waiting and set-aside complaints, or with `--aside` only the set-aside ones |
| `unshelve SOURCE [--from ID] [--to ID]` | Has shelved complaints wait again, lowest number first, up to half of the source's quota |
| `relabel ID SOURCE` | Makes a waiting or set-aside complaint another source's |

All take `--socket PATH` (contain.sock). Whoever can write to the socket can give any label and run any command, and the umask decides who that is. `contain serve --help` lists the daemon's options: the pool, each parser's time and memory, and each source's quota. Choose the pool before the first start, since a data folder keeps it.

A data folder from an older build still opens, but that build may refuse it afterward, so back it up first.

### Memory
The daemon's own memory is limited by its container, or by `STET_MEMORY`. Give it at least 48M, which takes in mail of up to about 5 MB, and 256M or more to take in the largest.

Each waiting complaint takes from about 60 to 400 bytes, by the length of its source's name. So a flood of small ones can take 100 MB before it meets the default quota. Once two thirds to three quarters of the memory is in use, new complaints are refused, as are `retry` and `unshelve`, and the rest is kept for working off the backlog. 48M holds over 300,000 complaints from names of up to 20 letters, and about 75,000 from the longest. The store's caches grow with use, and it then holds about a quarter fewer, which is still over 300,000 from names like a.example.

A complaint whose mail or answer there's no memory for is passed over, and is back in line once the workers have had 5 to 10 s for other mail. It stays waiting, and nothing is counted against its source. So the backlog is parsed with no help once the parser works. But mail that was accepted under a higher limit needs its own size in free memory, and stays waiting until it has that.

If a parser gives hundreds of answers of about 1 MB that repeat themselves, the store can go far past the limit for a second or so as it merges them. Any command that's running then may get no reply, and has to be run again.

### Shelving a flood
A source's good mail can be stuck behind its own flood, or locked out by a full quota. `shelve` puts that mail away: it's kept as set aside, uses no quota, and has `"shelved":true` in `show` and `aside`. A try that's under way is thrown away. Once the parser is fixed, run `unshelve`, and again as the mail is parsed, until it prints `0 still shelved`. What's brought back goes after the source's other mail.

If either command is cut off, run it again to finish the job. But if several floods have filled memory together and `shelve` fails, first let some mail be parsed, or restart.

A data folder from before there was shelving opens with nothing shelved. Back it up first, since the older build refuses it afterward. That first start reads the record of each set-aside complaint, though not its mail, and stops if one is damaged.

### Correcting a label
`relabel` gives a complaint to another source that the daemon already knows, with its share of the quota. It keeps its number, its mail and where it stands. A try that's under way is thrown away, and its earlier failures no longer count against the old source.

It's refused if the complaint is parsed, or doesn't fit in the new source's quota. It's also refused if the old source is isolated, and would be left with fewer than three failed complaints of its own. Then `release` that source first.

### Damaged mail
A complaint whose mail is damaged on disk is set aside as `the saved mail is damaged`, and `mail` fails with those words. Stop the daemon, put the file back from a backup, start it and `retry` the source. The store checks its files in blocks, and small pieces of mail share one. So one bad byte can also make the complaints that arrived just before or after it unreadable, and those are set aside in the same way.

This has two limits. Damage to the journal, or a file that's cut short, keeps the daemon from starting. And damage can keep it from saving that a complaint is set aside, which then stays waiting while its worker pauses. The store can't merge a damaged file, and its log warns that it will in time stop saving mail and results, so restore the file soon.

### The socket
A request is one line: `submit SOURCE SIZE` followed by SIZE bytes of mail, `status`, `report`, `release SOURCE`, `show ID`, `mail ID`, `retry SOURCE`, `shelve SOURCE FROM TO all`, `shelve SOURCE FROM TO aside`, `unshelve SOURCE FROM TO`, `relabel ID SOURCE`, `results AFTER_POSITION`, `waiting SOURCE AFTER_ID` or `aside SOURCE AFTER_ID`. The last three give one page, which is empty at the end. The reply is a line `ok SIZE` followed by SIZE bytes, or a line `error MESSAGE`. A connection can carry many requests.

### Your own parser
The built-in parser reads ARF (RFC 5965). To run another, pass `--parser PROGRAM`. It reads a line `ID SIZE` and then SIZE bytes of mail, writes one line, `ID parsed JSON` or `ID rejected REASON`, and does so again until its input ends. It mustn't print anything else there, so keep the mail's line breaks out of REASON. Each new process first has to answer a sample report twice, with ID 0. It gets only basic environment variables, such as PATH and HOME.

Every other ID is a fresh random number from 1 to 2^53 - 1, even on a second try, and not the complaint's number. An answer with any other ID is invalid, so a line that's written without reading the question can't pass for its answer. But a parser that reads a question and then lies is believed.

This one hangs on demand, to show a flood. Stop the first daemon before you try it.

    contain serve --data demo --workers 2 --per-source 2 --timeout 1s --parser examples/parser.py &
    until contain status; do sleep 1; done
    for n in 1 2 3 4 5 6; do echo hang | contain submit noisy.example; done
    contain submit calm.example examples/report.eml
    sleep 6; contain report

## What's proved
**Of every change to the saved data,** including any that's added later (src/state/rules.stet):
- A new source gets one of the pool's sets. It's one that nobody else has, while any such set remains, and no set would have had a smaller worst overlap with the earlier sources.
- The pool and each source's set never change.
- Every accepted complaint is parsed, waiting or set aside, and only one of those.
- A complaint keeps its mail, and a change that gives it another source moves no other complaint. Once it's parsed, it stays parsed, with the same source and result.
- No two results have the same position, and a new one comes after all the earlier ones.
- What a source has used of its quota is what its waiting and set-aside complaints add up to, less the shelved ones, and a complaint's share never changes until it's parsed.
- A shelved complaint stays just as it is, but for its source, until it waits again, with two fresh tries. It then counts as brought back for as long as it waits, and no other complaint does.
- An isolated source has three different complaints of its own on record as failures.
- A release clears the source's record of failures, and of whom it slowed.

**Of the functions that make today's decisions:**

Accepting and scheduling
- While there's memory and disk for it, a complaint is refused only if it would take its source past its quota, or its source would be the 5,001st. Otherwise it waits, and its mail is saved byte for byte.
- A worker in the pool only gets mail from its own sources that aren't isolated. The separate worker only gets mail from isolated ones.
- A worker that asks for a complaint gets one, if there's any that it could take. It never gets a shelved one, one that another worker has, or one that's passed over.
- Passing over only affects the complaint that the worker has. All are put back in line if the worker that passed over the last one checks 5 s or more later. That it does check is only tested.
- A worker's sources take turns. Each one's lowest number goes first, but those that were brought back go last.

Trying a complaint
- A worker only tries the complaint that it was given, and first checks that it still has the same source.
- A second try goes to a process that has had no other complaint.
- An answer is only taken if it begins with the random ID that was drawn for its question.
- Saving a try leaves the complaint parsed, set aside or waiting for a second try, as NOTES.md says, and moves no other.
- If a complaint is shelved during a try, neither the try nor the waits behind it are saved, even if the complaint is back by then. The same goes for one that now has another source.
- A complaint is set aside as damaged only if reading its mail has just said so, and no parser gets that mail. That moves no other complaint, and changes nothing that's saved about any source.

Isolating
- A failure is the source's own if it came on the first complaint that its process was given. It never is if the process had been given mail with another label.
- Saving a try isolates its source exactly when its own failures and its neighbors' meet NOTES.md's rule. It never isolates another source, or releases one.
- Of the failures that were saved as holding up others, each source's last 40 are kept. Adding the waits for a parser's restart doesn't count that failure twice, or change another's waits.

Retrying, shelving and relabeling
- Retrying a set-aside complaint has it wait again, unless it's shelved.
- Only `shelve` shelves a complaint, and it gives the reason that NOTES.md says. Only `unshelve` brings one back, and it does so just when half of the source's quota would still be free.
- Shelving or bringing back a complaint moves no other, isolates or releases nobody, and leaves the failures on record as they were.
- Only `relabel` changes a complaint's source. It's refused just for NOTES.md's five reasons, in their order, while there's memory and disk for it. A refusal changes nothing, and nor does naming the source that the complaint has.
- A relabeled complaint keeps its `since`, its reason, its tries left and whether it's shelved or brought back. Its failures leave the old source's record and report, and all other failures stay.
- Relabeling never pushes the new source past its quota, and isolates or releases nobody.

**Where the proofs stop.**
- They don't show that a waiting complaint is ever parsed, or rule out a panic, a hang or a worker that keeps running out of memory. Telling that memory is full, or too short for a complaint, is only tested.
- They don't show that `report` is right. Noticing a wait, timing it, saving it and choosing which failures to print are only tested.
- They cover what's done to one complaint. That a command picks the right ones, and passes on the source, quota and mail that it was given, is only tested. So is that a parser gets the whole of the saved mail.
- They take the store's word that its tables and indexes work as documented, and that a change is saved whole or not at all. They take the system's that its random numbers can't be guessed.
- The first list holds for a data folder that has only been changed by code that keeps it. The daemon doesn't check a folder for it.

Two rules are also checked on every change as the daemon runs: a source keeps its set, and the count of accepted complaints never falls.

## What's only tested
- That all of this survives kills, power cuts, a failing disk and callers that act at the same time, and that waiting complaints do get parsed. src/main.tests runs the real daemon on a simulated machine.
- Telling that a parser has failed, that a try which a stop cuts off doesn't count, and that a paused worker comes back. So that a flood does get isolated is only tested from end to end.
- That a parser which prints more than its answer is replaced before its next complaint.
- Who was slowed and for how long, by a try or by the restart after it, and all that the commands print. The waits are compared with a model on drawn runs (src/schedule.tests), and so are the failures that a report covers. Waits are timed by the system's clock, so one is off if that's set meanwhile.
- That a backlog which has filled memory is worked off, whatever is ahead of it and however often `shelve` was run (test/recovery.py). How many complaints 48M holds (slow/recovery.py, which is run by hand). That `retry` works on long reasons (test/reasons.py).
- Which complaints `shelve` and `unshelve` pick, in what order, and that the restart after a try that's thrown away isn't reported. That a long one holds nobody up and can be finished after a kill, and that an older data folder opens (test/shelve.py).
- That a failure doesn't count if its process may have seen mail that was then relabeled, and otherwise still does. That a relabeled complaint's wait counts only from then, and that `relabel` works while memory is full (test/memory.py).
- Which set is shared once all are in use, and that the load is spread evenly.
- The ARF parser, both protocols, the options, the limits on names and sizes, and the pace of a source's mail. That includes mail's way from the socket to `State.accept`, and from the store to a parser or to `mail`.
- Real parsers that hang, crash or run out of memory, and that none outlives the daemon or gets its environment (test/flood.py). Hundreds of sources and the largest mail (test/load.py). A daemon that's short of memory (test/memory.py), and reports that quote deeply nested spam (test/quoted_spam.py).
- Telling damaged mail from mail that can't be read for now, and that the worker goes straight on (test/damage.py).

NOTES.md has the exact rules for retrying, isolating and reporting. REVIEWS.md has the bugs that reviews have found.
