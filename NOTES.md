# Notes

## Open questions about the spec
None.

## Rules that must always hold
Each group has its own pipelines, values and watermark, and a rule that speaks of those holds within each.

1. A `READ` or `JOIN` that was answered gives the same answer forever, even a `none`, whatever the clock does and whatever is created, dropped or backfilled later. Writes at or below the watermark are refused, and so are reads above it.
2. The watermark never moves backward, whatever a pipeline reports, whoever joins or leaves, and whatever the clock does.
3. The watermark is the earliest time that every registered pipeline has passed, so it neither runs ahead of a pipeline nor lags behind them all.
4. A read never sees the future. It gets the value with the latest time that isn't after the one it asked for, and a tie goes to the write that was accepted later.
5. Nothing that a client was told is undone by a restart, a crash or a power failure.
6. Every answer and refusal fits some one-at-a-time order of the requests that overlapped it.
7. With `TOKENS` set, a client that hasn't signed in can't change anything, or learn anything of what's stored.
8. The server never begins an empty log unless `--new` asks for one, and asking never harms a log that's there.
9. With `--clock`, no report more than five minutes ahead of the clock is ever accepted.
10. Nothing that's done in one group, or to it, changes another group's watermark, pipelines or values.
11. A `JOIN` within the limits is answered exactly when a `READ` of each of its pairs would be, and gives the same values.
12. No line is run after one on the same connection that named a group that doesn't exist, or that got `ERR cannot_drop`.
13. A dropped group's values and pipelines never come back, whether after a restart or a crash, or in a new group of the same name.
14. What the server accepted under a memory limit, it serves after a restart with that limit.
15. It never says that it's listening without the room to answer a small read or a `DROP`.
16. Clients that haven't signed in can't use up the memory that writes need. The memory that they leave behind, up to 4 MB, is allowed on top of the values' until the next start, so with `TOKENS` set a start needs that much more to spare.

## Other rules

### Requests
- Registering a pipeline again changes nothing, and nor does reporting older progress. Both succeed, unless `--clock` refuses the report. They're still logged, as is creating a group that exists, so they fail if the disk is full.
- A removed pipeline's values are kept, and its progress is forgotten.
- A write doesn't name its pipeline. So one that's behind its own pipeline's progress is accepted while it's above the watermark.
- A `READ` or `JOIN` may name an entity or a feature twice, and then gets its rows twice.
- Until a drop has its `OK`, other clients may find its group gone and still get `ERR full`. A shutdown answers it without waiting for the memory.
- `--clock` judges only a report as it arrives. So if the clock is set back, a report that it once accepted may be refused when it's sent again.
- The clock counts whole microseconds, so in `ns` its last three digits are 0.

### Connections
- A request has a minute to arrive, and may end in CR LF. A last line that has no newline isn't run.
- A client that reads none of a reply for a minute is cut off, or sooner if memory is short.
- A connection that's closed to make room for another that hasn't signed in gets no reply. One that was denied keeps its place among the 300 until it closes, for 2 s at most.

### Starting
- A folder holds a log if it has `changes.0` or `changes.1`, whatever is in them. A leftover `changes.end` or `changes.torn` isn't one. The log is blank, and so counts as damaged, if its files are empty or cut off within its first line.
- If the disk has no room for a start to pack the values again, it goes on without, and exits with 2 if there's then no room to answer.
- An empty `TOKENS` is a bad setting, so the server doesn't start, even on a loopback address.

### Compactions
- Writes aren't slowed for a compaction, which also lists the values that arrive ahead of it. So while many connections flood one feature of one entity, it doesn't end, and both the disk that's needed and the next start's time grow.
- A compaction is given up if groups are dropped during it, and they wouldn't fit in memory beside what's there now, since the next start could then need room for both. It's reported as failed, and is tried again once the log has grown further.
