# Notes

## Open questions about the spec
None.

## Rules that must always hold
1. No two sources get the same full set of workers while unused sets remain.
2. A new source overlaps the others as little as any set allows.
3. A source keeps its workers through restarts, crashes and power cuts.
4. A source is isolated only for failures on its own messages.
5. Every accepted complaint is parsed, waiting or set aside, and only one of those.
6. A source's mail only reaches its own workers, or the separate worker once it's isolated, so it can't stall everybody.
7. A line that a parser writes without having read a question is never saved as that complaint's result.
8. A complaint whose saved mail is damaged never counts against its source, and never holds up other complaints.
9. A shelved complaint stays shelved, with its mail, until the operator brings it back. No try begins on it, and no earlier try changes it. A `relabel` changes only its source.
10. A source's quota use is exactly what its waiting and set-aside complaints add up to, less the shelved ones.
11. Only `relabel` changes a complaint's source, and it moves no other complaint.
12. A `relabel` that's refused changes nothing.
13. `report` never gives a wait that's longer than the complaint really waited for a worker.
14. With a working parser and no new floods, every waiting complaint gets its try, however full memory has been.

## Other rules
**Complaints**
- A source's name is 1 to 255 letters, digits or `. _ - + @`, and case is ignored. There may be 5,000 sources.
- A complaint may be 16 MiB. A source's mail is taken in at up to 16 MiB a second, and a faster sender waits.
- A source's waiting and set-aside mail counts toward its `--quota` unless it's shelved, at 4 KiB or more for each complaint. Past that, its new complaints are refused.
- No mail is ever deleted, set aside or not, since it may be evidence. So a source whose set-aside mail fills its quota is refused until that's shelved, or retried and parsed, or `--quota` is raised.
- QUOTA in `status` is rounded down, and can pass 100% if `--quota` was lowered. With `--quota 0`, any use shows as 100%.
- The daemon's memory counts as full once what it keeps there passes 66% of its limit, since the workers need the rest. If the waiting complaints take under 45% of it, that's 75%. While the disk or the memory is full, every source's new complaints are refused, and so are `retry` and `unshelve`. A large one that memory runs out for gets no reply, and its connection is closed.
- A complaint that's sent twice is two complaints. So one whose reply was lost may be parsed twice.
- A worker's sources take turns, each with its lowest number first. One that was brought back is only taken when its source has no other kind that the worker could take.
- A complaint's `since` is when it was accepted, or last retried or brought back, in RFC 3339 and UTC. A failed try doesn't change it. `waiting` prints it, and `show` doesn't.
- A complaint that the parser rejects is set aside at once, and isn't a failure.
- The built-in parser rejects mail with no ARF feedback report among its top-level parts, or whose report is cut short or has a blank or stray line among its fields. A stray line is one that isn't a field, and doesn't begin with a space or a tab. Folded lines are joined, and blank lines may follow the last field. If a mail has two reports, or repeats a field that should be there once, it takes the first.
- A failure is a crash, a timeout, or an answer that's invalid or over 1 MiB with its line ending. The complaint is tried once more in a new process, and set aside if that fails too.
- `retry` works whatever the reasons' lengths. It goes in batches, and waits up to 5 s for memory before each. If memory stays full it stops part way, and can be finished later.
- A parser that writes more after its answer is replaced before its next complaint. The answer stands, and the rest is dropped. After a sample, that fails the sample.
- A try that's cut off by a stop or a restart doesn't count.
- A worker that the daemon has no memory for pauses for 1 s, and that try doesn't count. Its complaint is then passed over, and so is one whose mail is plainly too large for the memory that's left.
- A complaint that's passed over stays waiting, and its source's others go ahead. All such complaints are back in line once the worker that passed over the last has gone 5 to 10 s without another and is between tries, and the log names the first of each round. That time isn't a wait in `report`.
- A complaint whose saved mail a worker finds damaged is set aside, and the log says so. No parser gets any of it, it isn't a try or a failure, and the worker goes straight on. It counts toward the quota and can be retried, like any other.
- A complaint whose mail can't be read for any other cause stays waiting.
- A worker whose parser fails the sample takes no complaints, and tries again within 30 s.

**Shelving**
- A shelved complaint is a set-aside one that uses no quota, and that `retry` leaves alone. One that was waiting gets the reason `shelved by the operator`, and one that was set aside keeps its own.
- `shelve` covers only complaints accepted before it began, and doesn't count those that were already shelved.
- A try is under way from when a worker takes the complaint. If that's then shelved, the try may run to its end and is thrown away, even if the complaint is back by then. A parser that failed on it is replaced, but neither the try nor that restart counts in isolation or in `report`.
- A complaint is on one worker at a time, so one that's brought back during such a try waits for it to end.
- Shelving neither isolates nor releases. Failures already on record stay, and so do the waits for their restarts.
- `unshelve` goes lowest number first, and gives each complaint two fresh tries and its old share of the quota. It stops before the first that would take the source past half of its quota, even if a later one would fit. Mail that's parsed while it runs makes room for more.
- A complaint counts as brought back, through restarts, until it's parsed or set aside. So after a `retry` it's an ordinary one. It goes to the workers that its source has now, and its failures and its waits count like any other's.
- A range includes its ends, and numbers that don't apply are skipped, even 0 or negative ones. An unknown source, or `--from` above `--to`, is refused.
- What either command prints is already on disk, and the log then gives the source and the count. A long one doesn't hold up other sources. If it's cut off, each complaint is either done or untouched, and running it again finishes the job.
- `shelve` can put away one source's flood that has filled the daemon's memory. Between batches it waits up to 5 s for room, but only without `--aside`, and if that source had over 90% of the waiting complaints. If several have filled it together, it may fail part way, as `unshelve` does when memory is full. It can be finished once some mail is parsed, or after a restart.

**Relabeling**
- A relabeled complaint keeps all but its source: its number, mail, `since`, reason and tries left, and whether it's shelved or brought back. A waiting one takes its place by number among the new source's.
- Its share of the quota goes with it, and may fill the new source's whole quota, even if it was brought back. A shelved one always fits, even if that source is past its quota.
- The first of these that applies refuses it: an unknown number, an unknown source, a parsed complaint, no room in the new source's quota, and last `that complaint's source is isolated for it, so release the source first`. That one applies if the source's report would be left with fewer than three failed complaints.
- Naming the source that it already has changes nothing, and only a parsed complaint is refused that.
- What it prints is already on disk, and the log then gives the number and both sources. The old source stays in `status`, with its workers.
- If a complaint has another source by the time that its try ends, the try is thrown away, as after a `shelve`. The new source's workers wait for it to end. Mail that hadn't yet been sent to the old source's parser isn't sent.
- It neither isolates nor releases. The complaint's earlier tries, and the waits that they caused, leave the old source's record and its report. They don't join the new source's.
- Once a source has lost a complaint, a process that had already been given its mail may have seen another source's. So that process's failure on a later complaint doesn't count, though the second try does. Failures of other complaints that are already on record stay.
- It works while a flood has filled the daemon's memory, out of a small reserve. Thousands of relabels to longer names can use that up, and are then refused until there's room.
- In `report`, the new source has waited for the complaint only since the `relabel`.

**Sets**
- A pool has up to 64 workers, up to 4 for each source, and up to 50,000 possible sets.
- A data folder keeps the pool that it began with, and a start with another is refused.
- Once every set is in use, a new source shares one of those with the fewest sources.

**Isolation**
- A failure counts against a source only if that process had seen no other source's mail.
- A source is a suspect when three different complaints have failed in its last 20 tries, on any of its workers.
- A suspect is isolated, unless other sources have used the workers that it failed on since the first of its failures and each of them failed at least half of the time. Only their last 20 tries are compared, and isolated sources are left out. It's judged again at each failure.
- An isolated source's complaints are still accepted and parsed. Tries that were already running on its own workers finish there.
- Isolated sources share one worker, apart from the pool, in turns. So while one floods it with hangs, each of the others gets one complaint parsed per `--timeout`.
- Only the operator releases a source. It then goes back to the set of workers that it had.
- A source was slowed if its complaint had to wait, with none of its workers free, while one of them was on a complaint of the culprit's that then failed, or was replacing its parser after that failure. A worker that's paused or starting a parser isn't free.
- Time that a complaint spends on a try of its own is never a wait, even if the try is thrown away. Its waits before and after a try are two waits, and LONGEST WAIT has the longer. A released source has waited only since its `release`.
- The restart after a failure ends when the new process has passed the sample, or has first failed to. The one after the failure that isolates the culprit counts too, and the log names who was slowed once it has ended, by the same failures as the report. If another restart ends after the isolation, the log then names those whom that failure slowed, each with its longest wait so far.
- Starting the new process that a second try needs is part of that try. Any other start that follows no failure is nobody's fault.
- One failure counts once under TIMES for each source, and a wait that spans the try and the restart is one wait. A kill during the restart leaves only the try's part.
- The report covers the failures of the complaints that it lists, and every other failure of the culprit's that came after the first one that it lists, whatever the complaints' numbers. A try fails when it ends, and one that was still running at the isolation counts too. Only the last 40 that slowed others are kept.
- Waits that an older build saved are covered if their complaint's number is no lower than the lowest that's listed.
- A release clears the source's record of failures and its report, including the waits of a restart that's still going on.
