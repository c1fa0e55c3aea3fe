# Reviews

## 2027-01-07, of 74572e8 (after `DROP` was added)
I saw no wrong answer and no lost data, outside the gaps that README.md names. Two bugs show only with tens of millions of values.

### What I tried, on the built server
- 1.9 million random requests from six clients at once, with 3,000 drops, against a model of my own, across compactions and 40 kills or shutdowns. Every reply matched.
- Malformed and repeated drops, odd names and values, the earliest and latest times, first lines that resemble HTTP, strangers, `--clock`, and requests and replies that are spread over more than a minute.
- Filling the memory, dropping, filling again and restarting, under limits from 40 MB to 850 MB and with 30 mixes of value sizes. The ticket's million-value backfill, six times over. A drop during a compaction. Groups of 70 and 141 million values.
- A second server on the same folder, a folder reached through a link, a log file replaced while in use, and a cleanly closed log cut at every byte.

### Bugs
Both use this load. With `STET_MEMORY=8G`, README.md's example, send `CREATE g`. Then, on four connections, send `IN g WRITE userN score T 0.1234` until `ERR full`, with N random below 2,000,000 and T rising. That's 70.7 million values, and takes about 7 minutes. Let any compaction end, and don't restart, since the same drop took only 4 s after a restart.

1. **A large `DROP` isn't answered, and stops every other client meanwhile.**
   - Input: that load, then `DROP g` and `CREATE g` together. Half a second later, another client reads one value of `main`.
   - Right answer: `OK` and `OK none`. The ticket says that a drop gets `OK` and works when memory is full, and a backfill that has filled the memory is what it's for. The read shouldn't have to wait long for it.
   - What it did: it reset the connection after 24 s with no reply. The drop was made, and the `CREATE` wasn't run. The read waited 24 s. With `16G` and 141 million values of 4,000,000 entities, both took 43 s.
   - README.md admits the reset, but its figure of 6 s for 44 million values suggests under half of this time. It also says that the server exits past 40 s, and at 43 s it hadn't.
2. **SIGTERM takes far longer than README.md says.** This is minor, and nothing is lost.
   - Input: that load, then SIGTERM, with no client connected and the disk idle.
   - Right answer: an exit "within about 4 s", since README.md only excuses a slow disk.
   - What it did: it had closed its log after 0.05 s, and then kept a core busy until it exited with 0, after 17.7 s. Another run took 14 s.

### For the owner to decide
I saw each of these. README.md or NOTES.md names all but the last two.

- **A backfill can't be dropped once its watermark has moved.** `CREATE g`, `IN g REGISTER p`, `IN g PROGRESS p 5`, `DROP g` gets `ERR cannot_drop`, though nobody has read it. That keeps answers final. But a load can't be read until then, so one that's found to be wrong by reading it holds its memory for good. It's the open question in NOTES.md.
- **A loader that's still running can seal the new group.** After `DROP g`, `CREATE g` and `IN g REGISTER loader`, the old connection's `IN g PROGRESS loader 150000` was accepted. The new load's writes were then late, and the group couldn't be dropped. Likewise, a `DROP` that's sent again throws away a new group of that name, and bug 1 makes a client send it again.
- **Much of a dropped group's memory may stay out of reach until a restart.** With `400M`, I filled the memory with 600-byte values, one in ten of them to `main`, and dropped the group. Only 29,411 values of 2,000 bytes then fitted before `ERR full`, which `main` got too. After a restart, 68,307 more did. The ticket says "without a restart".
- **A log that has lost its end can change an answer.** After a kill, with the last records cut off, the server started, and once progress was reported again a read that had found a value found `none`. After a clean shutdown, with `changes.0` cut to its first line and `changes.1` removed, it started empty and logged no warning.
- **One client can have others' large reads reset.** With `400M` full, and 200 connections that left large replies unread, another client's 1 MB read was reset. A small read and a `DROP` were still answered.
- **A flood of writes to one feature of one entity draws out a compaction.** With 32 connections, one that began on a log of 139 MB ended with 501 MB.
- **A start can need more memory than `STET_MEMORY`.** With `1000M`, while a compaction ran, I overwrote 7,800 values of 60 KB that it had listed with short ones, and wrote as many large ones to features that it hadn't reached. The server never held over 680 MB, but its next start took 1,170 MB. That start succeeded here, and might not in a container of that size. NOTES.md guards against this only for drops. It took deliberate timing.
- **README.md's memory figures can be low.** They give 3.6 GB for the load above, with about 35 values for each entity, and it took 6.2 GB.

## 2027-01-07, of 36a3716 (a second look at the same code)
I looked where the review above didn't, and saw no wrong answer and no lost data. I found one more bug, in which a restart leaves the server unable to answer anyone.

### What I tried, on the built server
- Memory before and after a compaction and a restart, with histories of 2 to 1,000 values that were written oldest first, newest first or shuffled. Filling it with one long history, and with up to 4 million entities.
- Failed syncs, writes and truncations under load, followed by a kill, and a limit on the size of a file. Every confirmed write that I read back was there.
- Each of the log's files removed or emptied, the two swapped, single bytes changed at either end, and a log cut short just after a compaction. It gave the same answer, or exited with 4.
- 40 kills or shutdowns in a start's first two seconds, SIGTERM with eight busy writers, SIGINT, SIGHUP, and a pause of 70 s during a load.
- 5,000 strangers at once, 400 idle connections that had each made a 1 MB read, large reads, joins and listings sent without waiting, and clients that close their sending side early.
- 9 million reports from 10,000 pipelines, and then a restart.

### Bugs
1. **After a backfill that's loaded newest first, a restart with the same memory limit can leave the server answering nobody.**
   - Input: start with `STET_MEMORY=1000M`, and send `REGISTER p` and `CREATE g`. On one connection, for each N from 0 to 86,999, send `WRITE userN score T 0.5` with T falling from 160 to 1. All 13.9 million get `OK`, and the server holds 682 MB. Send `PROGRESS p 1000`. `READ 100 user0 score` gets `user0 score 100 0.5`. Leave it idle until it next logs that the log was rewritten, which took 4 minutes. Send SIGTERM, and start it again with the same limit.
   - Right answer: that read gets the same row. SPEC.md says that values survive restarts and that reruns get identical answers. README.md says to load a history "in any order", and that small reads and `DROP` go on even when memory is full. No write was refused, and no setting changed.
   - What it did: it printed `listening on …`, now holding 986 MB, and stayed up without answering. That read, `WATERMARK` and `DROP g` each got nothing in 30 s, not even an error. Its log repeated `task stopped: Memory`.
   - It did the same with `3G` and 270,000 entities (2,109 MB before, 3,060 MB after), and with histories of 129 values that filled `1000M`.
   - A restart straight after the load, without the wait, took 914 MB. Small reads worked, but a write got `ERR full`, and a read of all 87,000 entities was reset.
   - Nothing is lost: reads worked again with `1100M`, and writes with `1400M`. Written oldest first, the same load gets `ERR full` after 9.9 million values, and restarts properly. Most other lengths of history that I tried didn't grow on a restart.
   - README.md says that nothing proves that a start fits in memory. But unlike the case in the review above, this takes no drop, overwrite or timing.

### For the owner to decide
I saw both of these, and neither README.md nor NOTES.md names them.

- **Strangers can stop the writes of a server that's fairly full.** With `TOKENS` set, `150M` and 250,000 entities of one value each, I opened 5,000 connections that sent nothing. Signed-in clients' writes then got `ERR full` until I closed them, 70 s later, after which 37,000 more fitted. With 2,500 connections, or 175,000 entities, writes went on. NOTES.md only warns of clients that have signed in.
- **Many reports from many pipelines slow the next start.** With ten million short values, and 10,000 pipelines that had reported 45,000 times a second in all, a start after a clean shutdown took 24 s. README.md gives about 4 s for that many values.
