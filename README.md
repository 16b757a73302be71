# contain

A Linux daemon that parses abuse reports, and keeps one source's broken mail from stalling everybody.

Complaints arrive on a Unix socket, each labeled with its source. Every source gets its own few workers out of a pool (3 of 20 by default), chosen to overlap the other sources' as little as possible. Each worker is a parser process. So a flood that hangs one source's workers leaves the others with workers of their own. The daemon then compares the crashes and timeouts, moves the likely culprit to a separate worker, and reports who else was slowed.

## Running it
`stet build` writes the program to tmp/main. With that on your PATH as `contain`:

    contain serve &
    until contain status; do sleep 1; done
    contain submit fbl.example.net examples/report.eml
    contain status
    contain results

| Command | What it does |
|-|-|
| `serve` | Runs the daemon until SIGTERM. It saves everything in `--data FOLDER` (data), and logs to standard error |
| `submit SOURCE [FILE...]` | Sends each file, or standard input, as a complaint. Prints `accepted ID` once it's on disk |
| `status` | Lists each source's workers, whether it's isolated, and its complaints waiting, parsed and set aside |
| `report` | Says why each isolated source was isolated, and who else it slowed |
| `release SOURCE` | Moves an isolated source back to its own workers |
| `results [--after POSITION]` | Prints the parsed complaints as lines of JSON, in the order that they were finished |
| `show ID`, `mail ID` | Print where a complaint stands, or its mail |
| `aside SOURCE`, `retry SOURCE` | List a source's complaints that were set aside, or have them wait again |

All take `--socket PATH` (contain.sock). Whoever can write to the socket can give any label and run any command, and the umask decides who that is. `contain serve --help` lists the daemon's options: the pool, each parser's time and memory, and each source's quota. Choose the pool before the first start, since a data folder keeps it.

### The socket
A request is one line: `submit SOURCE SIZE` followed by SIZE bytes of mail, `status`, `report`, `release SOURCE`, `show ID`, `mail ID`, `retry SOURCE`, `results AFTER_POSITION` or `aside SOURCE AFTER_ID`. The last two give one page, which is empty at the end. The reply is a line `ok SIZE` followed by SIZE bytes, or a line `error MESSAGE`. A connection can carry many requests.

### Your own parser
The built-in parser reads ARF (RFC 5965). To run another, pass `--parser PROGRAM`. It reads a line `ID SIZE` and then SIZE bytes of mail, writes one line, `ID parsed JSON` or `ID rejected REASON`, and does so again until its input ends. Each new process first has to answer a sample report twice, with ID 0. It gets only basic environment variables, such as PATH and HOME.

This one hangs on demand, to show a flood. Stop the first daemon before you try it.

    contain serve --data demo --workers 2 --per-source 2 --timeout 1s --parser examples/parser.py &
    until contain status; do sleep 1; done
    for n in 1 2 3 4 5 6; do echo hang | contain submit noisy.example; done
    contain submit calm.example examples/report.eml
    sleep 6; contain report

## What's proved
- A new source gets a set that nobody else has, while any such set remains.
- Of the unused sets, the one that's chosen has the smallest worst overlap with the sets that it's compared against. That those are all the earlier sources' is only tested.
- No change to the saved data alters or removes a source's set.
- Every accepted complaint is parsed, waiting or set aside, and only one of those.
- An isolated source has three different complaints of its own on record as failures, and recording a failure never isolates another source. Telling that a parser failed, and that it had seen nobody else's mail, is only tested.
- The scheduler gives a worker only waiting complaints: a pooled worker those of its own sources that aren't isolated, and the separate worker those of isolated ones.

These take the store's word that its tables work as documented.

## What's only tested
- That all of this survives kills, power cuts and a failing disk, and that waiting complaints do get parsed. src/main.tests runs the real daemon on a simulated machine.
- That a flood does get isolated, the comparison with its neighbors, the turns that sources take, and the report of who was slowed.
- The ARF parser, both protocols, the quotas, and that mail is kept byte for byte.
- Real parsers that hang, crash or run out of memory, and that none outlives the daemon (test/flood.py). Hundreds of sources and the largest mail (test/load.py).

NOTES.md has the open questions, and the exact rules for retrying and isolating.
