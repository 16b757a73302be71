# contain

An internet provider's abuse desk gets automated complaints from hundreds of sources, and one flood of malformed mail can hang every parser. `contain` is a Linux daemon that parses those complaints, and keeps one source's broken mail from stalling everybody.

Complaints arrive on a Unix socket, each labeled with its source. The daemon has a pool of workers, each of which runs one parser process. Every source gets its own set of them (3 of 20 by default), chosen to overlap the other sources' sets as little as possible. So a flood that hangs one source's workers leaves the others with workers of their own. The daemon then compares the crashes and timeouts, moves the likely culprit to a separate worker, and reports who else was slowed.

## A flood, from start to stop
Run these commands in one shell, at the top of this project. First build the program, and put it on your PATH.

    stet build
    ln -sf main tmp/contain
    PATH=$PWD/tmp:$PATH

Start the daemon, and wait until it answers. This one has only two workers, so that both sources have to share them. Its parser, examples/parser.py, hangs on any mail that begins with "hang".

    $ contain serve --data demo --workers 2 --per-source 2 --timeout 1s --parser examples/parser.py 2> demo.log &
    $ until contain status > /dev/null 2>&1; do sleep 1; done

Send three complaints that hang, and straight after them a good one from another source.

    $ for n in 1 2 3; do echo hang | contain submit noisy.example; done; contain submit calm.example examples/report.eml
    accepted 1
    accepted 2
    accepted 3
    accepted 4

A few seconds later, the good one has been parsed, the other three are set aside, and their source is isolated. The report lists the failures that isolated it, and who had to wait behind them. Your times will differ, and so may the failures' order and workers.

    $ sleep 8; contain status
    SOURCE         WORKERS  ISOLATED  WAITING  PARSED  ASIDE  SHELVED  QUOTA
    calm.example   0,1      no              0       1      0        0     0%
    noisy.example  0,1      yes             0       0      3        0     0%
    $ contain report
    noisy.example was isolated at 2027-01-08T04:50:57.686Z, from workers 0,1.
      COMPLAINT  WORKER  THE PARSER
      1          1       timed out
      2          0       timed out
      1          1       timed out
      2          0       timed out
      3          1       timed out
    It slowed:
      SOURCE        SHARED WORKERS  TIMES  LONGEST WAIT
      calm.example  0,1             2      1.120032s
    $ contain results
    {"id":4,"source":"calm.example","state":"parsed","position":1,"report":{"bytes":568}}

Give the source its own workers back, and stop the daemon.

    $ contain release noisy.example
    released
    $ kill $!; wait

Its log is in demo.log. Remove the folder demo before you run this again.

For real mail, run plain `contain serve`. Its built-in parser reads the Abuse Reporting Format (ARF, RFC 5965), and gives each report's type, IP address, domains and other fields as JSON.

## How it works
Every accepted complaint is *waiting*, *parsed* or *set aside*. No mail is ever deleted, since it may be evidence.

A *try* is one attempt by a worker to have a complaint parsed. If the parser rejects the mail, the complaint is set aside at once, and nobody is blamed. The try is a *failure* if the parser crashes, times out or gives an invalid answer. The complaint is then tried once more in a new process, and is set aside if that fails too.

A failure only counts against a source if that process had seen no other source's mail. A source is a suspect once three different complaints have failed in its last 20 tries, on any of its workers. Its *neighbors* are the other sources that have used the workers that it failed on, since the first of those failures. If it has neighbors, and each of them failed there at least half of the time, the parser is probably at fault. Otherwise the suspect is *isolated*: its complaints are still accepted and parsed, but by one separate worker that all isolated sources share. Only the operator releases it.

Each source has a *quota*, which is 1G by default. A complaint's *charge* is its size, but at least 4 KiB. That counts toward the quota while the complaint is waiting or set aside, unless the operator has shelved it. A new complaint that doesn't fit is refused.

NOTES.md has the finer rules.

## Commands
| Command | What it does |
|-|-|
| `serve` | Runs the daemon until SIGTERM. It saves everything in `--data FOLDER` (data), and logs to standard error |
| `submit SOURCE [FILE...]` | Sends each file, or standard input, as a complaint. Prints `accepted ID` once it's on disk |
| `status` | Lists each source's workers, whether it's isolated, its complaints waiting, parsed and set aside, how many of the last are shelved, and how much of its quota is used |
| `report` | Says why each isolated source was isolated, and who else it slowed |
| `release SOURCE` | Moves an isolated source back to its own workers |
| `results [--after POSITION]` | Prints the parsed complaints as lines of JSON, in the order that they were finished |
| `show ID`, `mail ID` | Print where a complaint stands, or its mail |
| `waiting SOURCE` | Lists a source's waiting complaints, each with the time that it began to wait |
| `aside SOURCE`, `retry SOURCE` | List a source's complaints that were set aside, or have those that aren't shelved wait again |
| `shelve SOURCE [--from ID] [--to ID] [--aside]` | Shelves a source's waiting and set-aside complaints, or with `--aside` only the set-aside ones |
| `unshelve SOURCE [--from ID] [--to ID]` | Has shelved complaints wait again, lowest number first, up to half of the source's quota |
| `relabel ID SOURCE` | Makes a waiting or set-aside complaint another source's |

All take `--socket PATH` (contain.sock). Whoever can write to the socket can give any label and run any command, and the umask decides who that is. `contain serve --help` lists the daemon's options: the pool, each parser's time and memory, and each source's quota. Choose the pool before the first start, since a data folder keeps it, and a start with another is refused.

### Shelving a flood
A source's good mail can be stuck behind its own flood, or locked out by a full quota. `shelve` puts the flood away: it's kept as set aside, uses no quota, and has `"shelved":true` in `show` and `aside`.

Once the parser is fixed, run `unshelve`. What it brings back goes after the source's other mail. It stops before the first complaint that would take the source past half of its quota, even if a later one would fit. So run it again whenever the source has nothing waiting, and stop once it prints `0 waiting again`. If some are still shelved then, the lowest of them doesn't fit in what the source's set-aside mail leaves of that half. Skip it with `--from`, or restart with a higher `--quota`.

### Correcting a label
`relabel` gives a complaint to another source that the daemon already knows. The complaint's charge goes with it, and it keeps its number, its mail and where it stands. Its earlier failures no longer count against the old source.

The first of these that applies refuses it: an unknown number, an unknown source, a parsed complaint, no room in the new source's quota, and an old source that's isolated for that complaint (see Limits).

### Damaged mail
A complaint whose mail is damaged on disk is set aside as `the saved mail is damaged`, and `mail` fails with those words. Stop the daemon, put the file back from a backup, start it and `retry` the source.

### The socket
A request is one line: `submit SOURCE SIZE` followed by SIZE bytes of mail, `status`, `report`, `release SOURCE`, `show ID`, `mail ID`, `retry SOURCE`, `shelve SOURCE FROM TO all`, `shelve SOURCE FROM TO aside`, `unshelve SOURCE FROM TO`, `relabel ID SOURCE`, `results AFTER_POSITION`, `waiting SOURCE AFTER_ID` or `aside SOURCE AFTER_ID`. The last three give one page, which is empty at the end. The reply is a line `ok SIZE` followed by SIZE bytes, or a line `error MESSAGE`. A connection can carry many requests.

### Your own parser
To run another parser, pass `--parser PROGRAM`. It reads a line `ID SIZE` and then SIZE bytes of mail, writes one line, `ID parsed JSON` or `ID rejected REASON`, and does so again until its input ends. It mustn't print anything else there, so keep the mail's line breaks out of REASON. Each new process first has to answer a sample report twice, with ID 0. It gets only basic environment variables, such as PATH and HOME.

Every other ID is a fresh random number from 1 to 2^53 - 1, even on a second try, and not the complaint's number. An answer with any other ID is invalid, so a line that's written without reading the question can't pass for its answer.

## Limits
**Sizes**
- There may be 5,000 sources. A name is 1 to 255 letters, digits or `. _ - + @`, and its case is ignored.
- A pool has up to 64 workers, up to 4 for each source, and up to 50,000 possible sets.
- A complaint may be 16 MiB. A parser's answer is invalid if it's over 1 MiB with its line ending.
- A source's mail is taken in at up to 16 MiB a second, and a faster sender waits. While its smaller mail uses all of that, a large complaint can wait until `submit` gives up, after 60 s.

**Blame and the report**
- A parser that leaks memory, or that exits after some number of answers, can get a busy, healthy source isolated.
- An outage that the sample report doesn't show can get healthy sources isolated. Each then needs a `release`.
- Mail that hangs the parser just after its answer costs the next complaint a timeout. The log names that complaint's source, and the real sender is never isolated.
- A parser that reads a question and then lies is believed.
- `report` leaves out a wait if the complaint that waited is shelved or relabeled before the try ahead of it fails.
- Waits are timed by the system's clock, so one is off if that's set meanwhile.

**Shelving and relabeling**
- A shelved complaint that's over half of the quota can't be brought back under that quota. It holds back those after it, and `unshelve` doesn't say why.
- `relabel` is refused if an isolated source's report would be left with fewer than three failed complaints, however many others of its complaints have failed. Then `release` that source first.

**Memory**
- The daemon's own memory is limited by its container, or by `STET_MEMORY`. Give it at least 48M, which takes in mail of up to about 5 MB, and 256M or more to take in the largest.
- Each waiting complaint takes from about 60 to 400 bytes, by the length of its source's name. 48M holds over 300,000 from names of up to 20 letters, and about 75,000 from the longest. Once the store's caches have grown, it holds about a quarter fewer, which is still over 300,000 from names like a.example.
- One source can fill memory before it meets its quota, since a flood of small complaints can take 100 MB by then. Every source is refused until some of the backlog is parsed, which needs no help once the parser works.
- If several floods have filled memory together, `shelve` may fail part way. Let some mail be parsed, or restart, and run it again.
- Large mail that hangs parsers can shut out other sources' large mail, which then gets no reply. Six hanging mails of 16 MiB do that at 256M. Small mail is still served.
- Mail that was accepted under a higher limit needs its own size in free memory, and stays waiting until it has that.
- If a parser gives hundreds of answers of about 1 MB that repeat themselves, the store can go far past the limit for a second or so as it merges them. Any command that's running then may get no reply, and has to be run again.

**The data folder**
- A folder from an older build still opens, but that build may refuse it afterward, so back it up first. If it's from before there was shelving, the first start reads the record of each set-aside complaint, though not its mail, and stops if one is damaged.
- The store checks its files in blocks, and small pieces of mail share one. So one bad byte can also set aside the complaints that arrived just before or after it, whoever sent them.
- Damage to the journal, or a file that's cut short, keeps the daemon from starting. Damage can also keep it from saving that a complaint is set aside, which then stays waiting while its worker pauses.
- The store can't merge a damaged file, and its log warns that it will in time stop saving mail and results. So restore the file soon.

## What's proved
`stet prove --thorough` checks the proofs, which hold for every input.

### SPEC.md's promises
These are proved of every change to the saved data, including any that's added later (src/state/rules.stet).

- **No two sources get the same full set of workers while unused sets remain.** A new source gets one of the pool's sets, and no set would have had a smaller worst overlap with the earlier sources.
- **Assignments survive restarts.** The pool and each source's set are in the saved data, and never change. That the saved data outlasts a kill or a power cut is only tested.
- **A source is isolated only for failures on its own messages.** An isolated source has three different complaints of its own on record as failures. "Isolating", below, says which failures get there. Telling that a parser has failed is only tested.
- **Every accepted complaint is parsed, waiting or set aside,** and only one of those.

### Also of every change
- A complaint keeps its mail, and a change that gives it another source moves no other complaint. Once it's parsed, it stays parsed, with the same source and result.
- No two results have the same position, and a new one comes after all the earlier ones.
- What a source has used of its quota is what the charges of its waiting and set-aside complaints add up to, less the shelved ones. A complaint's charge never changes until it's parsed.
- A shelved complaint stays just as it is, but for its source, until it waits again, with two fresh tries. It then counts as brought back for as long as it waits, and no other complaint does.
- A release clears the source's record of failures, and of whom it slowed.

### Of the functions that make today's decisions
**Accepting and scheduling**
- While there's memory and disk for it, a complaint is refused only if it would take its source past its quota, or its source would be the 5,001st. Otherwise it waits, and its mail is saved byte for byte.
- A worker in the pool only gets mail from its own sources that aren't isolated. The separate worker only gets mail from isolated ones.
- A worker that asks for a complaint gets one, if there's any that it could take. It never gets a shelved one, one that another worker has, or one that's *passed over*, which means held back for lack of memory.
- Passing over only affects the complaint that the worker has. All are put back in line if the worker that passed over the last one checks 5 s or more later. That it does check is only tested.
- A worker's sources take turns. Each one's lowest number goes first, but those that were brought back go last.

**Trying a complaint**
- A worker only tries the complaint that it was given, and first checks that it still has the same source.
- A second try goes to a process that has had no other complaint.
- An answer is only taken if it begins with the random ID that was drawn for its question.
- Saving a try leaves the complaint parsed, set aside or waiting for a second try, as "How it works" says, and moves no other.
- If a complaint is shelved during a try, neither the try nor the waits behind it are saved, even if the complaint is back by then. The same goes for one that now has another source.
- A complaint is set aside as damaged only if reading its mail has just said so, and no parser gets that mail. That moves no other complaint, and changes nothing that's saved about any source.

**Isolating**
- A failure is the source's own if it came on the first complaint that its process was given. It never is if the process had been given mail with another label.
- Saving a try isolates its source exactly when its own failures and its neighbors' meet the rule in "How it works". It never isolates another source, or releases one.
- Of the failures that were saved as holding up others, each source's last 40 are kept. Adding the waits for a parser's restart doesn't count that failure twice, or change another's waits.

**Retrying, shelving and relabeling**
- Retrying a set-aside complaint has it wait again, unless it's shelved.
- Only `shelve` shelves a complaint, and it gives the reason that NOTES.md says. Only `unshelve` brings one back, and it does so just when half of the source's quota would still be free.
- Shelving or bringing back a complaint moves no other, isolates or releases nobody, and leaves the failures on record as they were.
- Only `relabel` changes a complaint's source. It's refused just for the five reasons in "Correcting a label", in their order, while there's memory and disk for it. A refusal changes nothing, and nor does naming the source that the complaint has.
- A relabeled complaint keeps its `since`, its reason, its tries left and whether it's shelved or brought back. Its failures leave the old source's record and report, and all other failures stay.
- Relabeling never pushes the new source past its quota, and isolates or releases nobody.

### Where the proofs stop
- They don't show that a waiting complaint is ever parsed, or rule out a panic, a hang or a worker that keeps running out of memory. Telling that memory is full, or too short for a complaint, is only tested.
- They don't show that `report` is right. Noticing a wait, timing it, saving it and choosing which failures to print are only tested.
- They cover what's done to one complaint. That a command picks the right ones, and passes on the source, quota and mail that it was given, is only tested. So is that a parser gets the whole of the saved mail.
- They take the store's word that its tables and indexes work as documented, and that a change is saved whole or not at all. They take the system's that its random numbers can't be guessed.
- What's proved of every change holds for a data folder that has only been changed by code that keeps it. The daemon doesn't check a folder for it.

Two rules are also checked on every change as the daemon runs: a source keeps its set, and the count of accepted complaints never falls.

## What's only tested
`stet test --thorough --scripts` runs the tests. Those in src/scenes/ run the real daemon on a simulated machine, and the scripts in test/ run the built program.

- All of the above survives kills, power cuts, a failing disk and callers that act at the same time, and waiting complaints do get parsed.
- A flood does get isolated. A parser's failure is noticed, a try that a stop cuts off doesn't count, and a paused worker comes back.
- A parser that prints more than its answer is replaced before its next complaint.
- `report` says who was slowed and for how long, by a try or by the restart after it. The waits are compared with a model on drawn runs (src/schedule.tests), and so are the failures that a report covers (src/scenes/report.tests).
- Once all sets are in use, the right one is shared, and the load is spread evenly.
- `shelve` and `unshelve` pick the right complaints in the right order, and the restart after a try that's thrown away isn't reported. A long one holds nobody up, and can be finished after a kill (test/shelve.py).
- A failure doesn't count if its process may have seen mail that was then relabeled, and otherwise still does. A relabeled complaint's wait counts only from then. `relabel` works in a long backlog (test/relabel.py), and while memory is full (test/memory.py).
- The ARF parser, both protocols, the options, the limits on names and sizes, the pace of a source's mail and all that the commands print are as described. Mail arrives whole from the socket, and reaches a parser or `mail` whole.
- Real parsers may hang, crash or run out of memory, and none outlives the daemon or gets its environment (test/flood.py).
- The daemon copes with hundreds of sources and the largest mail (test/load.py), and with reports that quote deeply nested spam (test/quoted_spam.py).
- It keeps working when it's short of memory (test/memory.py), and `retry` then works on long reasons (test/reasons.py). A backlog that has filled memory is worked off, whatever is ahead of it and however often `shelve` was run (test/recovery.py). slow/recovery.py, which is run by hand, checks how many complaints 48M holds.
- Damaged mail is told from mail that can't be read for now, and the worker goes straight on (test/damage.py).
- Older builds' data folders open (test/old_data.py).
