# Notes

## Open questions about the spec
None.

## Rules that must always hold
Each group has its own pipelines, values and watermark, and a rule that speaks of those holds within each.

1. A `READ` or `JOIN` that was answered gives the same answer forever, even a `none`, whatever the clock does and whatever is created, dropped or backfilled later. Writes at or below the watermark are refused, and so are reads above it.
2. The watermark never moves backward, whatever a pipeline reports, whoever joins or leaves, and whatever the clock does.
3. The watermark is the earliest time that every registered pipeline has passed, so it neither runs ahead of a pipeline nor lags behind them all.
4. A read never sees the future. It gets the value with the latest time that isn't after the one it asked for, and a tie goes to the write that was accepted later.
5. Nothing that a client was told is undone by a restart, a crash or a power failure.
6. Every answer and refusal fits some one-at-a-time order of the requests that overlapped it.
7. With `TOKENS` set, a client that hasn't signed in can't change anything, or learn anything of what's stored.
8. The server never begins an empty log unless `--new` asks for one, and asking never harms a log that's there.
9. With `--clock`, no report more than five minutes ahead of the clock is ever accepted.
10. Nothing that's done in one group, or to it, changes another group's watermark, pipelines or values.
11. A `JOIN` within the limits is answered exactly when a `READ` of each of its pairs would be, and gives the same values.
12. No line is run after one on the same connection that named a group that doesn't exist, or that got `ERR cannot_drop`.
13. A dropped group's values and pipelines never come back, whether after a restart or a crash, or in a new group of the same name.
14. What the server accepted under a memory limit, it serves after a restart with that limit.
15. It never says that it's listening without the room to answer a small read or a `DROP`.
16. Clients that haven't signed in can't use up the memory that writes need.

## Other rules
- A folder holds a log if it has `changes.0` or `changes.1`, whatever is in them. A leftover `changes.end` or `changes.torn` isn't one.
- If its files are blank, as when both are empty or cut off within the log's first line, it counts as damaged, so the server starts neither with `--new` nor without it until they're restored or removed.
- A new pipeline counts as having passed the current watermark, and holds it there until it reports more.
- Registering a pipeline again changes nothing, and nor does reporting older progress. Both succeed, unless `--clock` refuses the report.
- Creating a group that exists is logged, as registering again is, so it fails too if the disk is full.
- A group can be dropped exactly when it isn't `main` and its watermark is still `none`. Any other keeps its memory and its place among the 1,000 for good, and no group is ever renamed.
- Dropping a group is logged, so it fails if the disk is full. Its values stay in the log until the next compaction, and a start before then loads them and drops them again.
- Until a drop has its `OK`, other clients may find its group gone and still get `ERR full`. A shutdown answers it without waiting for the memory.
- Groups have no share each of the pipelines or the memory, so one can use up what another needs.
- `--clock` judges only a report as it arrives, and never what's saved. So if the clock is set back, a report that it once accepted may be refused when it's sent again.
- The clock counts whole microseconds, so in `ns` its last three digits are 0.
- A write doesn't name its pipeline. So one that's behind its own pipeline's progress is accepted while it's above the watermark.
- Old values only go when their whole group is dropped, so all of them have to fit in memory.
- Writes aren't slowed for a compaction, which also lists the values that arrive ahead of it. So while many connections flood one feature of one entity, it doesn't end, and both the disk that's needed and the next start's time grow.
- A compaction is given up if groups are dropped during it, and they wouldn't fit in memory beside what's there now, since the next start could then need room for both. It's reported as failed, and is tried again once the log has grown further.
- Clients have no share of memory each. Any that has signed in may open many connections and leave large replies unread, and if memory is nearly full too, other clients' reads are then reset or kept waiting.
- Removing the slowest pipeline moves the watermark up to the slowest of the rest. With no pipelines it stays where it is.
- A removed pipeline's values are kept, and its progress is forgotten.
- Until a group's watermark first moves, every read of it is refused and no write to it is late.
- `PIPELINES` lists them by name, in byte order. Names are compared byte for byte.
- A `READ` or `JOIN` may name an entity or a feature twice, and then gets its rows twice.
- A request has a minute to arrive, and a last line that has no newline isn't run.
- While the disk can't be synced, reads get `ERR unconfirmed` too, rather than an answer that a power failure could undo.
- A client that reads none of a reply for a minute is cut off, or sooner if memory is short.
- A connection that's closed to make room for another that hasn't signed in gets no reply. One that was denied keeps its place among the 300 until it closes, for 2 s at most.
- Once many connections have been waiting to sign in, values may take a little more memory than before, up to 4 MB, until the next start.
- With `TOKENS` set, a start needs 4 MB more to spare, for those connections.
- If the disk has no room for a start to pack the values again, it goes on without, and exits with 2 if there's then no room to answer.
- An empty `TOKENS` is a bad setting, so the server doesn't start, even on a loopback address.
