# Reviews
Bugs 1 to 5 and 7 have since been fixed, and repeating `shelve` no longer halts the daemon. Bug 6 is open.

## 2027-01-07, at 8312591
I ran the built daemon with real parsers, and found four bugs.

These held up:
- 4,000 random steps of `submit`, `relabel`, `shelve`, `unshelve` and kills, against a model of the quotas and lists. Six callers at once, among crashes and hangs, and then a kill: nothing was lost, and no healthy source was isolated.
- Relabeling from behind a slow try, there and back during one, and 262,000 times in a row.
- 5,001 sources, with no set given twice among the first 1,140.
- A parser's odd JSON, and about 30 odd or cut-off mails of up to 16 MiB (but for bug 4).
- A second daemon on the same folder or socket, a linked data folder, a bad byte and a file cut short.

### Bugs, worst first
**1. A large complaint ahead of a backlog that fills memory stops the daemon for everybody.**
- Input: `STET_MEMORY=48M`, which README.md allows, the default options, and a `--parser` that fails the sample while a certain file exists. a.example and b.example each send examples/report.eml with its spam padded to 2 MB. Both then send the plain file, on eight connections each, until they're refused, after about 500,000 in all. Remove the file, so that the parser works, and stop the floods.
- Right: the backlog is parsed, and other sources are accepted again. By SPEC.md, one source's mail can't stall everybody. Without the two large complaints, all of it was parsed within 90 s.
- Seen, in 3 of 3 runs of four minutes: b.example had at most 2 of over 240,000 parsed. In one run, nothing at all was parsed after the first 30 s. Workers logged `the work ran out of memory` over and over. calm.example, which would share no worker with them, had nothing accepted (`memory is full`), even in the two runs where a.example's half of the backlog was all parsed. Shelving just the large complaint was refused too. A restart cleared it, both times that I tried one.
- With 4.5 MB in place of 2 MB, a restart doesn't clear it. With the built-in parser, 226 of 497,000 were then parsed in four minutes, though calm.example was served. Once the two large complaints were shelved, 238,000 were parsed in 30 s.
- It didn't happen in one run at 256M, with four floods, 16 MB complaints and a restart.

**2. `report` says that nobody was slowed, when the culprit's first complaint was the one that hung.**
- Input: `--workers 2 --per-source 2 --timeout 5s`. bad sends complaint 1, which hangs the parser, and then 2, 3 and 4, which crash it at once, 0.2 s apart. That isolates it. Half a second later, calm sends 5, which takes 4.5 s, and an ordinary 6. Complaint 6 waits 3.9 s, until 1 times out.
- Right: calm was slowed once, for 3.9 s. That's NOTES.md's rule for being slowed, and SPEC.md asks for who else was. If 1 crashes and 2 hangs, the report does give the wait. NOTES.md's "from the first complaint that counted against it" could be read as going by number, but this failure and this wait came after all those that the report lists.
- Seen: `Nobody else was slowed.`

**3. `report` blames the culprit for the time that a complaint spent on its own first try.**
- Input: `--workers 2 --per-source 2 --timeout 4s`. bad sends one complaint that crashes the parser, and 0.6 s later one that hangs it. 0.1 s after that, calm sends one that runs for 3 s and then crashes, and the free worker takes it at once. After 9 s, a third source has two parsed, and bad sends another crash, which isolates it.
- Right: calm waited only for its own parser's restart, about 0.03 s. For the other 3 s it had a worker. If its complaint runs for 3 s and is parsed, the report says that nobody was slowed.
- Seen: calm's LONGEST WAIT is `3.026533s`.

**4. A stray line in a report can become part of a field's value.**
- Input: examples/report.eml, with a line `stray words` after `Source-IP: 192.0.2.1`, and a second blank line after `Reported-Domain`.
- Right: it's set aside as `the feedback report has a blank or stray line among its fields`, as it is without that second blank line.
- Seen: it's parsed, with `"source_ip":"192.0.2.1 stray words"`.

### Known gaps, for the owner to decide
README.md or NOTES.md names each of these. I tried them, and they could hurt a user.
- **Repeating `shelve` while several floods fill memory halts the daemon.** At 48M, with 16 floods and 40 s of tries, even `status` got no reply afterward in 2 of 3 runs, for the 40 s that I watched. The ticket lets this limit stand.
- **One source can fill memory before it meets its quota, and then others are refused.** At 48M, a source with a 255-letter name did so with 91,000 empty complaints, a third of the default quota. Another source was refused three times, and accepted 5 s later.
- **`relabel` has a fifth refusal, which the ticket doesn't.** It goes by the failures in the report alone. An isolated source with 30 complaints that had all crashed the parser couldn't lose its first, though 29 would have been left.
- **A shelved complaint that's over half of the quota can't be brought back, and holds back those after it.** With `--quota 40K`, one of 30,000 bytes and then an empty one, `unshelve` prints `0 waiting again, 2 still shelved` and doesn't say why. README.md says to repeat it until none is left.
- **One damaged file affects other sources.** A bad byte in one source's mail set aside another source's next complaint too. With 100 bytes cut off the file, the daemon didn't start.

## 2027-01-08, at 7ac7d62
I looked where the first review didn't, and found three more bugs. The code hasn't changed, so its four still stand.

These held up:
- Parsers that die or hang in the middle of an answer, stop themselves, close their output or leave a child behind.
- Signals to a busy daemon and its parsers, freezing it for longer than `--timeout`, and a log that nobody reads.
- Removing or replacing the data folder while it runs, removing the program, writes that fail, and 1,100 idle connections with 1,024 descriptors.
- 20,000 complaints waiting across 5,000 sources, 300 isolated sources, a pool of 46,376 sets, and at 256M a backlog of 42 mails of 16 MiB.
- Odd options and numbers, pipelined requests, and a request that's cut off.
- In the built-in parser: an mbox `From` line, encoded reports, lines that resemble the boundary, a report inside a report, huge headers, and a CRLF mail cut at every byte.

### Bugs, worst first
**5. `retry` never works for a source whose reasons are long.**
- Input: `STET_MEMORY=48M`, and a `--parser` that rejects each mail with a reason of 70,000 bytes, as one that quotes the mail might. An answer may be 1 MiB. One source sends 500 complaints, which are set aside. Restart, so that the daemon is idle and its memory free, and `retry` the source.
- Right: `500 waiting again`, as with reasons of 40,000 bytes. By README.md, 500 waiting complaints take about 200 KB.
- Seen, five times in a row: `the daemon didn't answer, but may have done what was asked`. All 500 were still set aside, and the log had `task stopped: Memory`. With reasons of 1,000,000 bytes, 50 complaints are enough at 48M, and 300 at 256M.
- `shelve --aside` and then `unshelve` gets round it. With the longest reasons, `shelve` also failed part way in every run, and `status` often got no reply just afterward. Each command did finish within three tries.

**6. `report` says that nobody was slowed, if the complaint that waited is shelved before the hang ends.**
- Input: `--workers 1 --per-source 1 --timeout 6s`. bad sends two complaints that crash the parser, and once they're set aside, one that hangs it. 0.2 s later, calm sends an ordinary one. After 5 s, `shelve calm`. The hang then times out, which isolates bad.
- Right: calm was slowed once, for 5 s, by NOTES.md's rule. NOTES.md drops the waits behind a try whose own complaint is shelved, and bad's wasn't.
- Seen, in 2 of 2 runs: `Nobody else was slowed.` Without the `shelve`, calm is listed with 5.8 s.

**7. `report` blames the culprit for the time that another source spent in isolation.**
- Input: `--workers 2 --per-source 2 --timeout 6s`. A source named was is isolated for three crashes, and bad has had two complaints crash. was sends one that takes 5.8 s, and an ordinary one, which waits behind it for the separate worker. bad then sends one that hangs. 4 s into the hang, calm sends an ordinary one, and at 4.5 s, `release was`. Its waiting complaint is parsed within 0.03 s. The hang then times out, which isolates bad.
- Right: `Nobody else was slowed.` was only waited behind its own mail, and one of the pool's workers was idle. That's what `report` says if calm sends nothing.
- Seen, in 3 of 3 runs: bad slowed was once, for 4.0 s.

### Known gaps, for the owner to decide
Each of these follows NOTES.md's rules, but could hurt a user.
- **A parser that leaks memory gets a healthy source isolated.** A busy source's three workers fill up at the same time, so rare failures do add up. With the default options and a leak of 100 KB for each complaint, a source that sent 20,000 valid reports was isolated in 3 of 3 runs. It had just three failures, and all three were parsed at the second try. So it was with a parser that exits cleanly after 1,000 answers, though README.md asks a parser not to.
- **An outage that the sample doesn't show gets healthy sources isolated.** With the default options, 20 sources sent two valid reports a second in all, and the parser hung on everything but the sample for five minutes. In three runs, 3 to 5 sources were isolated by then, and 8 to 11 once it had recovered. Each needs a `release`.
- **Mail that hangs the parser just after its answer is blamed on the next sender.** With one worker, bad and calm took turns, eight times. Each of calm's complaints lost a whole `--timeout`. bad was never isolated, and the log named only calm.
- **A source's large complaint can be starved by its smaller ones.** While one connection sent 1 MiB mails at the full 16 MiB a second, `submit` of a 4 MiB one for the same source gave up after 60 s, and it wasn't saved. About 1,000 later ones were accepted meanwhile.
- **Large mail that hangs parsers can shut out other sources' large mail.** At 256M, while three sources had six hanging mails of 16 MiB between them, another's 16 MiB was cut off with no reply 10 times out of 10. Its small mail was served.
