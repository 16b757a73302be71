# Notes

## Open questions about the spec
- **When does an isolated source go back?** The spec doesn't say. For now only the operator releases one, since a source that went back by itself could stall its neighbors again and again.
- **Does each culprit get a worker of its own?** "A separate worker" is read as one worker, apart from the pool, which all isolated sources share in turns. Each keeps its set of workers for when it's released.
- **May the pool be resized?** Once sets have been shared, a larger pool would have to break either "assignments survive restarts" or "no two sources get the same set while unused sets remain". So a data folder keeps the pool that it began with, and a start with another is refused.
- **How long are complaints kept?** The spec gives no end, so nothing is ever deleted.

## Rules that must always hold
1. No two sources get the same full set of workers while unused sets remain.
2. A new source overlaps the others as little as any set allows.
3. A source keeps its workers through restarts, crashes and power cuts.
4. A source is isolated only for failures on its own messages.
5. Every accepted complaint is parsed, waiting or set aside, and only one of those.
6. A source's mail only reaches its own workers, or the separate worker once it's isolated, so it can't stall everybody.
