# Watermarked Snapshot Server

A model has to be trained on features exactly as they stood at a past moment, or it learns from values that it couldn't have seen. This TCP server stores each value of a feature with the time at which it became true, and answers reads as of a past time.

The programs that write are called *pipelines*. They often write late, so each also reports how far it has got. The *watermark* is the earliest time that every registered pipeline has passed. Reads above it are refused, and so are writes at or below it. So a read that has been answered gets the same answer forever, even after a restart.

## Getting started
Build the server, and start it on a new data folder. Leave out `--new` on every later start.

    stet build
    tmp/main --listen 127.0.0.1:7400 --data data --new

Each request is a line of text, which any TCP client can send. To follow the examples, paste this function into bash in another terminal. It sends one request, and prints the reply.

    send() (
      exec 3<>/dev/tcp/127.0.0.1/7400
      echo "$*" >&3
      while read -r -t 1 line <&3; do echo "$line"; done
    )

Here the pipeline `billing` writes two values of the feature `plan` for the entity `ann`, and reports that it has written everything up to the time 150. That time can then be read, and can no longer be changed. The comments show the replies, most of which end with the watermark.

    send REGISTER billing                  # OK none
    send WRITE ann plan 200 gold           # OK none
    send WRITE ann plan 100 free trial     # OK none
    send PROGRESS billing 150              # OK 150
    send READ 150 ann,bob plan             # OK 2
                                           # ann plan 100 free trial
                                           # bob plan none
    send READ 200 ann plan                 # ERR early 150
    send WRITE ann plan 120 silver         # ERR late 150

## Backfilling a new feature
A new feature's history is below the watermark, so it would be refused. Load it into a new *group* instead. Each group has its own pipelines, values and watermark, so a stalled pipeline holds back only its own group. The requests above ran in the group `main`.

Create the group, register its pipeline, write the history in any order, and then report progress. A `JOIN` reads from several groups at once.

    send WRITE ann score 90 0.2                   # ERR late 150
    send CREATE risk                              # OK none
    send IN risk REGISTER scorer                  # OK none
    send IN risk WRITE ann score 140 0.7          # OK none
    send IN risk WRITE ann score 90 0.2           # OK none
    send JOIN 120 ann,bob risk score main plan    # ERR early none risk
    send IN risk PROGRESS scorer 150              # OK 150
    send JOIN 120 ann,bob risk score main plan    # OK 4
                                                  # ann risk score 90 0.2
                                                  # ann main plan 100 free trial
                                                  # bob risk score none
                                                  # bob main plan none

Report a time only once all the history up to it is loaded, since the group then refuses the rest as late. The feature stays in `risk`, so its pipeline goes on using `IN risk`, and `READ 150 ann score` still finds none in `main`.

## Loading a backfill again
If a backfill goes wrong, drop its group and start over. **Stop its pipelines' programs first.** A write doesn't say which load it belongs to, so one that's still running would write into the new group, and could report progress there too.

**A group can only be dropped while its watermark is `none`.** After that, reads of it may have been answered, so it keeps its values, its memory and its place for good. If its programs report as they go, first register one more pipeline, which holds the watermark at `none` until you remove it. Here that saves a load whose times were in the wrong unit:

    send CREATE churn                         # OK none
    send IN churn REGISTER hold               # OK none
    send IN churn REGISTER loader             # OK none
    send IN churn WRITE ann left 110000 no    # OK none
    send IN churn PROGRESS loader 150000      # OK none
    send IN churn PIPELINES                   # OK 2
                                              # hold none
                                              # loader 150000
    send DROP churn                           # OK
    send CREATE churn                         # OK none
    send IN churn REGISTER loader             # OK none
    send IN churn WRITE ann left 110 no       # OK none
    send IN churn PROGRESS loader 150         # OK 150
    send IN churn READ 120 ann left           # OK 1
                                              # ann left 110 no
    send DROP churn                           # ERR cannot_drop

**You can't read a load's values while it can still be dropped,** since every read of a group is refused until its watermark moves. What you can check is that every write got `OK none`, and that `PIPELINES` shows the progress that you expect. To see the values themselves, first try the load on a second server, with a data folder that you can throw away.

## The protocol
A request is a line of UTF-8, of up to 1 MiB, with one space between its parts. `W` below is the group's watermark after the request, or `none` until it first moves. Until then, every read of the group is refused, and no write to it is late.

| Request | What it does | Reply |
|-|-|-|
| `AUTH token` | Signs in. It has to be the first line if TOKENS is set, and isn't allowed otherwise | `OK` |
| `REGISTER pipeline` | Makes the watermark wait for a pipeline. Do this before it writes | `OK W`, or `ERR too_many_pipelines` past 10,000 in all the groups together |
| `PROGRESS pipeline time` | Reports that it has written everything up to and including `time` | `OK W`, `ERR unknown_pipeline`, or with `--clock`, `ERR future W` |
| `REMOVE pipeline` | Stops waiting for it | `OK W` or `ERR unknown_pipeline` |
| `WRITE entity feature time value` | Records that the value became true at `time` | `OK W` or `ERR late W` |
| `READ time entity,… feature,…` | Reads each feature of each entity as of `time` | `OK n` and n rows, or `ERR early W` |
| `WATERMARK` | Shows the watermark | `OK W` |
| `PIPELINES` | Lists the pipelines by name, in byte order, to show who is holding the watermark back | `OK n`, and n lines of `pipeline progress` |
| `CREATE group` | Makes an empty group, unless it exists | `OK W`, or `ERR too_many_groups` past 1,000, counting `main` |
| `DROP group` | Throws a group away, with its values and its pipelines, and frees their places | `OK`, or `ERR cannot_drop` for `main` or a group whose watermark has moved |
| `IN group request` | Runs one of the requests from `REGISTER` to `PIPELINES` in that group. Without it, they run in `main`, which always exists | That request's reply |
| `JOIN time entity,… group feature,… …` | Reads as of `time` from one or more pairs of a group and its features | `OK n` and n rows, or `ERR early W group` |
| `GROUPS` | Lists the groups by name, in byte order | `OK n`, and n lines of `group W` |

- A **time** is an integer from -(2^63 - 1) to 2^63 - 1. All clients have to use the same unit, such as milliseconds since 1970.
- A **name** is 1 to 256 bytes, with no space, comma or ASCII control character. Names are compared byte for byte. The same pipeline or feature name in two groups means two unrelated things.
- A **token** is up to 16 KiB.
- A **value** is the rest of the line: up to 64 KiB, possibly empty, with no CR or LF.
- A **row** is `entity feature time value`, with the time at which the value became true, or `entity feature none`. Rows go entity by entity, in the order asked, and a read may have up to a million. If the connection ends before n whole rows, read again.
- A **join's row** is `entity group feature time value`, or `entity group feature none`. Its million counts all the pairs together, and a group may come twice. If the time is above the watermark of any group that it names, the refusal gives the one with the lowest, where `none` is lowest and a tie goes to the one named first.

A reply is only sent once all that it depends on is on disk. For speed, send many requests without waiting, and read the replies as they come, which is in order. A connection that's idle for ten minutes is closed.

These errors close the connection, and no later line on it is run. So a progress report can't overtake a write that failed in one of these ways.

| `ERR …` | Meaning |
|-|-|
| `denied` | The first line wasn't `AUTH` with a valid token |
| `bad_request`, `too_long` | The line isn't a request, or is over a limit |
| `unknown_group` | An `IN`, a `JOIN` or a `DROP` names a group that doesn't exist. This comes after `bad_request`, and before `early` |
| `cannot_drop` | A `DROP` names `main`, or a group whose watermark has moved |
| `busy` | There's no room for the connection |
| `full`, `unavailable` | There's no room for the change, or the disk failed. It wasn't made |
| `unconfirmed` | The disk failed, or a shutdown ran out of time. Any request that has had no other reply may or may not have taken effect |

After `unconfirmed` or a lost connection, send the unanswered requests again, in order. A repeated write counts as a new one, so it wins a tie, and it gets `ERR late` if the watermark has passed it since. A repeated `DROP` gets `ERR unknown_group` if the first was made, or drops the new group if that name has been created again.

## Running it in production

### Serving other machines
Set `TOKENS=name:token,name:token`, with a long random token for each client. Without it, the server only starts on a loopback address. Any token may do anything, and there's no TLS, so keep the server on a private network.

Only the latest 300 connections that haven't signed in are kept, and each one beyond that closes the oldest. So send `AUTH` as soon as you've connected.

### Refusing progress from the future
The watermark never moves back, so one report in the wrong unit can make ordinary writes late for good. To guard against that, pass `--clock UNIT`, which says that times count `s`, `ms`, `us` or `ns` from the start of 1970, UTC. A report that's more than five minutes ahead of the server's clock then gets `ERR future W`.

The option isn't saved, so give it on every start. It doesn't undo a report that was already accepted, and a write may still have a future time.

### Starting and stopping
`--new` begins an empty log, and creates the folder if need be. Without it, a folder that's missing or holds no log is refused, so a mistyped `--data` or a missing mount can't change old answers. With it, a folder that already holds a log is refused, even if that's empty or damaged. Neither refusal changes anything.

If the first start fails before it's listening, it may have made its log already, so try without `--new`. If the log is then said to be blank, remove `changes.0` and `changes.1`, and use `--new` again.

SIGTERM shuts the server down within about 4 s however much it holds, or later if the disk is slow, since it waits for the last sync.

| Exit code | Meaning |
|-|-|
| 0 | It was shut down. |
| 2 | A setting is bad, the folder was refused, or there's too little memory. |
| 3 | Another server is using the data. |
| 4 | The log is damaged or blank. |
| 1 | Something else failed, as when the port is taken. |

### The data folder
The folder holds a log of the changes. The server *compacts* that now and then, by rewriting it without what's obsolete. That needs room for a second copy, and more if writes pour in meanwhile. A dropped group's values stay on disk until then.

Ten million short values take 530 MB there, and about 4 s to load. A report adds about as much to a start as a write does, however many pipelines there are, so nine million from 10,000 pipelines added 2 s.

**Stop the server before you copy the folder.** Unless it was shut down cleanly, a log that has lost its end looks like a write that a crash cut off. The server then starts without those changes, so answers may differ. Even after a clean shutdown, a log that's cut to exactly its first line, and whose other file is lost or damaged too, passes for an empty one.

Once `CREATE` or `DROP` has been used, a version of the server from before that request may refuse the data as damaged.

### Memory
**Every value is kept in memory,** unless its group is dropped. Allow about 240 bytes for each feature of each entity, and 50 for each further short value, in any order. That's up to 70 if many histories grow side by side, as when 85 million values of 2 million entities took 6.3 GB. `STET_MEMORY=8G` sets the limit.

**Near 70% of the limit, writes get `ERR full`.** Progress, `CREATE` and `DROP` go on, and so do reads that fit in what's left.

**Groups and clients all share the same memory.** One group can fill it, and so stop the writes of every other. When it's full, large reads that overlap may have their connections reset, and clients that leave large replies unread can have others reset or kept waiting. With `STET_MEMORY=150M` and full, 40 clients that each sent a 1 MB read at once were all answered, but 22 were reset if they were slow to take their replies. After a reset, wait a little, reconnect and send the read again, which gets the same answer. If it keeps happening, split the read up, send fewer at once or raise the limit.

**Connections that haven't signed in never count against writes.** Together they take at most about 16 MB, or 4 MB if they're silent, besides the system's own buffers.

**A dropped group's memory is free once the drop has its `OK`.** So a large drop takes a while to answer, and so do the lines that follow it on its connection. That was 6 s for 12 million features of entities, and 28 s for 85 million short values in 6 GB. The group is gone at once, and other clients are served meanwhile. They waited for 0.15 s at most. If the group was loaded alongside values that stay, much larger or smaller values may only be able to use part of its memory until a restart. A start before the next compaction still needs the memory to load the group.

**A restart with the same limit leaves about as much room as there was.** If loading the log leaves much less, as it can after many values were overwritten, the server packs them again before it listens. That takes a few times as long, and room in the data folder for a temporary copy.

**If the data takes over about 84% of the limit, the server won't start.** That can happen after the limit is lowered. It exits with 2 and says to raise `STET_MEMORY`, having lost nothing. Nothing limits the loading itself, so in a container that's too small it may be killed first.

## What's proved
These hold for every input. They assume that Stet's log and listener do what they say, and that one request runs at a time. They leave out three things:
- **Time and memory.** A request may still panic, never finish, or be cut off for using too much of either. A compaction may never finish or be given up, and nothing proves that a start fits in memory.
- **Most of the text.** The proofs are about requests that have been parsed, and what the server decides to reply. Parsing, a read's rows, the names of most errors, and sending each reply once and in order are only tested.
- **Restarts as a whole.** Logging, replaying and compacting are each proved. That the server puts them together properly, and so gives the same answers after a restart or a crash, is only tested.

**The rules,** within each group:
- A write is refused as late exactly when it's at or below the watermark, and a read as early exactly when it's above it.
- A pipeline is turned away only if it's new and 10,000 are registered in all the groups together. It's unknown only if it isn't registered.
- With `--clock`, a registered pipeline's report is refused as future exactly when it's more than five minutes after the server's clock, in the unit that was given. No other request is refused as future, and replaying the log never reads the clock.
- A change that no rule refuses is made, unless it can't be logged, or it's a write and memory is full. A change that's refused, or that gets `full` or `unavailable`, alters nothing and isn't logged.
- Looking up a row finds the value with the latest time that isn't after the one asked for. Of two writes with the same time, the later one wins. Once a row has been answered, it gets the same answer after any series of changes and drops, in any groups.
- The watermark never moves backward. While any pipeline is registered, it equals the slowest one's progress, and with none it stays put. A pipeline's progress starts at the watermark, and is raised only by its own reports.
- `OK W`, `ERR late W`, `ERR early W`, `ERR early W group` and `ERR future W` show the group's watermark as that request left it, and no refusal or failure begins with `OK`.

**Groups:**
- Nothing that's done in one group, or to it, changes another's watermark, pipelines or values. `main` always exists, and a group is only ever lost by a `DROP` of it.
- `CREATE` makes an empty group, and leaves one that exists as it was. It's refused only if the group is new and there are already 1,000.
- `DROP` gets `ERR cannot_drop` exactly for `main` and for a group whose watermark has moved, so a group that could have been read is never lost.
- A drop frees the places of the group and its pipelines, and a later group of that name has only the values and pipelines that were sent after the drop. Freeing its memory is only tested.
- Full memory never makes `CREATE` or `DROP` get `ERR full`, though a full disk can.
- A request gets `ERR unknown_group` exactly when it uses a group that doesn't exist, and then changes nothing.
- A `JOIN` is answered exactly when a `READ` of each of its groups at that time would be. If it's early, it names the group with the lowest watermark, and the first of a tie. Its rows are looked up as a `READ`'s are, at the time that it asks for and only in groups that it names. Pairing each group with its features is only tested.

**The log:**
- Each change that's made is logged once, and nothing else is. Replaying its record makes the same change, and a record that can't be read or that breaks a rule is rejected.
- After a request has been run, its client is sent nothing but `ERR unconfirmed` until the log has confirmed that every change so far is on disk.
- After an error that closes a connection, no later line on it is run. Nor is a line skipped: each one that's read is run as it was parsed, or else gets such an error.
- A compaction loses nothing, whatever clients change or drop meanwhile. Replaying what it wrote, and then all the changes since it began, gives the same groups, values, pipelines and watermarks. It reports success only once it has written everything.

That proof uses a plain list in place of the log's files. Swapping the files, picking out the changes to replay, and recovering from a crash partway are only tested.

**Starting:**
- The server asks for a new log only if it was given `--new`, and has looked for the log's files and found none. Without the flag, it writes nothing to the folder until it has found a log there. Recognizing a log's files is only tested, and another program could change the folder between that look and the opening.
- It doesn't listen unless the runtime has said that it has some memory to spare. That this is enough to answer is only tested.

**Signing in:**
- With `TOKENS` set, a client has no request run until the library has accepted its token, and until then it's sent only `ERR denied` or `ERR busy`. So no reply can tell it anything of what's stored. How long a reply takes isn't covered.
- The server chooses to do without tokens only if `TOKENS` is unset and it's listening on a loopback address. An empty `TOKENS` counts as set. Recognizing a loopback address, and applying that choice to each connection, are only tested.

## What's only tested
These are tested in simulation, or on one module at a time:
- Requests are parsed properly, and replies have the right text, including the rows of a read or a join and the lines of `PIPELINES` and `GROUPS`.
- Overlapping requests fit a one-at-a-time order. Simulated clients race with every kind of request, and their replies are checked against a plain model, also under crashes, power failures and disk faults.
- The whole server gives the same answers after a shutdown, a crash, a power failure or a compaction, or after packing its values again. That includes empty values, and the earliest and latest times.
- A drop outlasts a restart, a crash or a power failure, and one during a compaction leaves its group either gone or whole, whatever fails.
- A compaction is given up if memory is short and a group was dropped during it.
- `main`'s changes are saved in the same bytes as before there were groups, so older data still opens.
- The server gives the model's replies while its clock jumps either way, and as `--clock` comes and goes between restarts.
- The exit codes are right. The server won't start on a log that's in use, missing or blank, that holds a rejected record, or that had a record changed or cut off after a clean shutdown.
- `--new` leaves any log as it was, and a first start's log outlasts a crash or a power failure once the server is listening.
- Any token that the server starts with is accepted, and no token is logged or saved. Only 300 connections are kept that haven't signed in.
- No change takes a search of all the pipelines, values or groups, and a dropped group is freed in small parts.

These are tested by scripts that run the built server:

| Script | What it checks |
|-|-|
| test/largest_inputs.stet | The server copes with the largest requests, 200 pipelines at once, 10,000 registered, 1,000 groups, full memory and too many connections. |
| test/drop_when_full.stet | A drop frees the memory of a full server. |
| test/room_after_restart.stet | A restart leaves about as much room, whatever order the values came in. |
| test/room_after_overwrites.stet | A restart leaves room after many values were overwritten. |
| test/lowered_memory_limit.stet | Under each lower limit, the server either answers or exits with 2. |
| test/strangers.stet | No crowd that hasn't signed in stops a write, or keeps out 200 clients that connect at once. |
| test/end_to_end.stet | Each job works in turn on one crowded folder, across restarts and crashes. |
| slow/large_drop.stet, slow/drop_shapes.stet | A drop of gigabytes holds up nobody for a second. |
| slow/large_shutdown.stet | A shutdown with gigabytes of values takes under 4 s. |

## What's checked as it runs
- On every start, each change in the log is checked against the rules again, and the server won't start if one breaks them.
- Each row's time is checked against the watermark again as it's looked up. If that fails, which would take a bug, it panics.

## Running the proofs and tests
This runs everything but the scripts in slow/:

    stet prove --thorough
    stet test --thorough --scripts

Each of those in slow/ takes up to ten minutes and 8 GB of memory, and needs an empty folder for its data. This runs one:

    stet build
    stet build slow/large_drop.stet
    mkdir tmp/scratch
    (cd tmp/scratch && PROGRAM=../main PORT=7401 ../large_drop)
    rm -r tmp/scratch

## The code
The modules are in src/.
- **The rules.** `state` holds the groups and the limits that they share. `group` has the rules within one, with `pipelines` and `tally` for the watermark, and `history` and `block` for one feature's values. `clock` says which times are in the future. `terms` has the ranges of names, times and values, and `refusal` the reasons to turn a request down.
- **Requests.** `talk` serves a connection, `protocol` has its text, and `closing` ends it. `access` signs a client in, while it has a place in the `lobby`. `engine` runs each request on the shared state, and logs its change.
- **The log.** `data_folder` opens or creates it, and `records` encodes and replays its changes. `compaction` lists what a shorter log needs, with its proof in src/proofs/, and `checkpoint` writes that.
- **Memory.** `memory` has the budget, `trash` frees dropped groups, and `repack` makes more room at a start.

A module's own tests are beside it. Those that run the whole server on a simulated machine are in src/scenes/, by topic, apart from those on starting, which are in src/main.tests. The plain model that they compare it with is src/model.tests.
