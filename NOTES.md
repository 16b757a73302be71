# Notes

## Open questions about the spec
None.

## Rules that must always hold
1. No two sources get the same full set of workers while unused sets remain.
2. A new source overlaps the others as little as any set allows.
3. A source keeps its workers through restarts, crashes and power cuts.
4. A source is isolated only for failures on its own messages.
5. Every accepted complaint is parsed, waiting or set aside, and only one of those.
6. A source's mail only reaches its own workers, or the separate worker once it's isolated, so it can't stall everybody.
7. A line that a parser writes without having read a question is never saved as that complaint's result.
8. A complaint whose saved mail is damaged never counts against its source, and never holds up other complaints.
9. A shelved complaint stays shelved, with its mail, until the operator brings it back. No try begins on it, and no earlier try changes it. A `relabel` changes only its source.
10. A source's quota use is exactly what its waiting and set-aside complaints add up to, less the shelved ones.
11. Only `relabel` changes a complaint's source, and it moves no other complaint.
12. A `relabel` that's refused changes nothing.
13. `report` never gives a wait that's longer than the complaint really waited for a worker.
14. With a working parser and no new floods, every waiting complaint gets its try, however full memory has been.

## Other rules
**Complaints**
- A complaint that's sent twice is two complaints. So one whose reply was lost may be parsed twice.
- QUOTA in `status` is rounded down, and can pass 100% if `--quota` was lowered. With `--quota 0`, any use shows as 100%.
- A complaint's `since` is when it was accepted, or last retried or brought back, in RFC 3339 and UTC. `waiting` prints it, and `show` doesn't.
- The built-in parser rejects mail with no ARF feedback report among its top-level parts, or whose report is cut short or has a blank or stray line among its fields. A stray line is one that isn't a field, and doesn't begin with a space or a tab. Folded lines are joined, and blank lines may follow the last field. If a mail has two reports, or repeats a field that should be there once, it takes the first.
- Setting aside damaged mail isn't a try, and is logged. A complaint whose mail can't be read for any other cause stays waiting.

**Workers and tries**
- Once every set is in use, a new source shares one of those with the fewest sources.
- A worker whose parser fails the sample takes no complaints, and tries again within 30 s.
- If a parser writes more after its answer, the answer stands, and the rest is dropped. After a sample, that fails the sample.
- A try is under way from when a worker takes the complaint, so it includes starting the new process that a second try needs. No other worker takes the complaint until it ends.
- A try is thrown away if the daemon stops or the worker runs out of memory during it, if its complaint is shelved meanwhile, even if it's back by the end, or if the complaint has another source by the end. In the last two cases it may run on, though relabeled mail that hasn't yet reached the parser isn't sent. A parser that fails on it is replaced, but neither the try nor that restart counts toward the complaint's two tries, in isolation or in `report`.

**A full disk or memory**
- Memory counts as full once what the daemon keeps there passes 66% of its limit, or 75% if the waiting complaints take under 45% of it. While it or the disk is full, new complaints are refused, and so are `retry` and `unshelve`. Before each batch, `retry` first waits up to 5 s for memory.
- `shelve` and `relabel` go on while memory is full. Between batches, `shelve` waits up to 5 s for room, but only without `--aside`, and if its source had over 90% of the waiting complaints. `relabel` has a small reserve, and once thousands of relabels to longer names have used that up, they're refused until there's room.
- A large complaint that memory runs out for as it arrives gets no reply, and its connection is closed.
- A complaint is passed over if its mail is plainly too large for the memory that's left, or if its worker runs out of memory on it, which pauses that worker for 1 s. It stays waiting, and its source's others go ahead. All such complaints are back in line once the worker that passed over the last has gone 5 to 10 s without another and is between tries. The log names the first of each round.

**Retrying, shelving and relabeling**
- `retry`, `shelve` and `unshelve` go in batches. If one is cut off or refused part way, each complaint is either done or untouched, and running it again finishes the job.
- What `shelve`, `unshelve` or `relabel` prints is already on disk. The log then gives the source and the count, or the number and both sources.
- A range includes its ends, and numbers that don't apply are skipped, even 0 or negative ones. An unknown source, or `--from` above `--to`, is refused.
- `shelve` covers only complaints accepted before it began, and doesn't count those that were already shelved. One that was waiting gets the reason `shelved by the operator`, and one that was set aside keeps its own.
- Mail that's parsed while an `unshelve` runs makes room for it to bring back more.
- A complaint counts as brought back, through restarts, until it's parsed or set aside. So after a `retry` it's an ordinary one.
- A relabeled complaint takes its place by number among the new source's. It may fill that source's whole quota, even if it was brought back. A shelved one always fits, even if that source is past its quota. The old source stays in `status`, even with no complaints left.
- A `relabel` to the source that a complaint already has is only refused if the complaint is parsed.

**Isolation**
- A suspect is judged again at each failure. Only its neighbors' last 20 tries are compared, and isolated sources are no one's neighbors.
- Tries that are running on a source's own workers when it's isolated finish there.
- Isolated sources take turns on the separate worker. So while one floods it with hangs, each of the others gets one complaint parsed per `--timeout`.
- Once a source has lost a complaint by `relabel`, a process that had already been given its mail may have seen another source's. So that process's failure on a later complaint doesn't count, though the second try does.
- A `release` clears all of a source's tries from its record and its report, and a `relabel` clears that complaint's, which don't join the new source's. The waits that they caused go too, including those of a restart that's still going on. Shelving clears none of these.

**Who was slowed**
- A source was slowed if its complaint had to wait, with none of its workers free, while one of them was on a complaint of the culprit's that then failed, or was replacing its parser after that failure. A worker that's paused or starting a parser isn't free.
- Time that a complaint spends passed over or on a try of its own is never a wait, even if the try is thrown away. Its waits before and after are two waits, and LONGEST WAIT has the longer. A source has waited for a complaint only since its `relabel`, and a released source only since its `release`.
- The restart after a failure ends when the new process has passed the sample, or has first failed to. A start that follows no failure, and isn't for a second try, is nobody's fault.
- One failure counts once under TIMES for each source, and a wait that spans the try and the restart is one wait. A kill during the restart leaves only the try's part.
- The report covers the failures of the complaints that it lists, and every other failure of the culprit's that came after the first one that it lists, whatever the complaints' numbers. A try fails when it ends, and one that was still running at the isolation counts too. Only the last 40 that slowed others are kept. Waits that an older build saved are covered if their complaint's number is no lower than the lowest that's listed.
- The restart after the failure that isolates the culprit counts too. Once it has ended, the log names who was slowed, by the same failures as the report. If another restart ends after the isolation, the log then names those whom that failure slowed, each with its longest wait so far.
