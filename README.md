# Watermarked Snapshot Server

A TCP server that stores timestamped feature values, and answers reads of them as they stood at a past time. Pipelines write, often late, and report their progress. The *watermark* is the earliest time that every registered pipeline has passed. Reads above it are refused, and so are writes at or below it, so a read that has been answered gets the same answer forever, across restarts too.

## Running it

    stet build
    tmp/main --listen 127.0.0.1:7400 --data data

Then send it lines over TCP, as with `nc 127.0.0.1 7400`:

    > REGISTER billing
    OK none
    > WRITE ann plan 200 gold
    OK none
    > WRITE ann plan 100 free trial
    OK none
    > PROGRESS billing 150
    OK 150
    > READ 150 ann,bob plan
    OK 2
    ann plan 100 free trial
    bob plan none
    > READ 200 ann plan
    ERR early 150
    > WRITE ann plan 120 silver
    ERR late 150

- **To serve other machines,** set `TOKENS=name:token,name:token`, with a long random token for each client. Without it, the server only starts on a loopback address. Any token may do anything, and there's no TLS, so keep it on a private network.
- **All values are kept in memory,** at about 270 bytes for each feature of each entity, and 45 for each further short value. `STET_MEMORY=8G` sets the limit. Near 70% of it, writes get `ERR full`, while reads and progress go on.
- **The data folder** holds the log, which needs room for a second copy while it's compacted. Ten million short values take 540 MB there, and about 4 s to load.
- SIGTERM shuts it down within about 4 s. It exits with 2 for a bad setting, 3 if the data is in use, and 4 if it's damaged.

## The protocol
A request is a line of UTF-8, of up to 1 MiB, with one space between its parts. `W` below is the watermark after the request, or `none` until it first moves.

| Request | What it does | Reply |
|-|-|-|
| `AUTH token` | Signs in. It has to be the first line if TOKENS is set, and isn't allowed otherwise | `OK` |
| `REGISTER pipeline` | Makes the watermark wait for a pipeline. Do this before it writes | `OK W`, or `ERR too_many_pipelines` past 10,000 |
| `PROGRESS pipeline time` | Reports that it has written everything up to and including `time` | `OK W` or `ERR unknown_pipeline` |
| `REMOVE pipeline` | Stops waiting for it | `OK W` or `ERR unknown_pipeline` |
| `WRITE entity feature time value` | Records that the value became true at `time` | `OK W` or `ERR late W` |
| `READ time entity,… feature,…` | Reads each feature of each entity as of `time` | `OK n` and n rows, or `ERR early W` |
| `WATERMARK` | Shows the watermark | `OK W` |
| `PIPELINES` | Shows who is holding it back | `OK n`, and n lines of `pipeline progress` |

- A **time** is an integer from -(2^63 - 1) to 2^63 - 1. All clients have to use the same unit, such as milliseconds since 1970.
- A **name** is 1 to 256 bytes, with no space, comma or ASCII control character.
- A **value** is the rest of the line: up to 64 KiB, possibly empty, with no CR or LF.
- A **row** is `entity feature time value`, with the time at which the value became true, or `entity feature none`. Rows go entity by entity, in the order asked, and a read may have up to a million. If the connection ends before n whole rows, read again.

A reply is only sent once all that it depends on is on disk. For speed, send many requests without waiting, and read the replies as they come, which is in order. A connection that's idle for ten minutes is closed.

These errors close the connection, and no later line on it is run. So a progress report can't overtake a write that failed in one of these ways.

| `ERR …` | Meaning |
|-|-|
| `denied` | The first line wasn't `AUTH` with a valid token |
| `bad_request`, `too_long` | The line isn't a request, or is over a limit |
| `busy` | There's no room for the connection |
| `full`, `unavailable` | There's no room for the change, or the disk failed. It wasn't made |
| `unconfirmed` | The disk failed, or a shutdown ran out of time. Any request that has had no other reply may or may not have taken effect |

After `unconfirmed` or a lost connection, send the unanswered requests again, in order. A repeated write counts as a new one, so it wins a tie, and it gets `ERR late` if the watermark has passed it since.

## What's proved
These are about the state in memory, for every input.
- A write is accepted exactly when it's above the watermark, and a read is answered exactly when it isn't above it. A refused change alters nothing.
- A read of a feature returns the value with the latest time that isn't after the one asked for. Of two writes with the same time, the later one wins.
- Once such a read has been answered, it gets the same answer after any series of changes.
- The watermark never moves backward. While any pipeline is registered, it equals the slowest one's progress. A pipeline's progress starts at the watermark, and is raised only by its own reports.

## What's only tested
- Parsing, the text of replies, signing in, and putting a read's rows together.
- That overlapping requests fit a one-at-a-time order. Simulated clients race, and their replies are checked against a plain model, also under crashes, power failures and disk faults.
- That no reply is sent before the log is on disk, and that restarts and compaction change no answer.
- The largest requests, 200 pipelines at once and full memory, which test/run.stet tries on the built server.

On every start, each change in the log is checked against the rules again, and the server won't start if one breaks them.

## The code
In src/, `state` has the rules, with `pipelines` for the watermark and `history` for one feature's values. `engine` shares the state and logs its changes, and `compaction` shortens the log. `talk` serves a connection, using `access` and `protocol`. `terms` has the ranges of names, times and values.
