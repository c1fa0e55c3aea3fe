// The one Group that all connections share, and its log. No other task runs during a call of the
// port, which is what puts overlapping requests in a one-at-a-time order.
must only panic explicitly

import bytes
import server/config
import server/wal
import ./clock { Unit }
import ./compaction { Compaction }
import ./protocol { max_line_size, Reply, Request }
import ./group { Change, Group }
import ./terms { Cell, Mark, Name, Time, Version }

const writes_per_part = 128

// Writes stop this far short of the memory limit, so that the largest reads still fit.
const room_for_reads = 16 * max_line_size

pub shared port Engine = Core { run, read, begin_compaction, next_part }

// With no `clock_unit`, a report may have any time.
pub type Core { state: Group, clock_unit: Unit? }
  claim every method { @clock_unit == old @clock_unit }

  // The state changes only by the change that has just been logged, and by every such change. It
  // has to be in the same method, or a compaction could begin in between and leave it out.
  claim every method { wal.write.calls.size <= 1 }
  claim every method { wal.write returned _ or identical(@state, old @state) }
  claim every method {
    every wal.write(record) returned _ {
      any change: Change {
        bytes.spells(record, change)
          and (old @state).refusal(change) is none
          and @state.is_after(old @state, change)
      }
    }
  }

  // No report is logged, and so none is accepted, if it's too far ahead of the clock.
  claim every method {
    before wal.write(record) {
      any change: Change {
        bytes.spells(record, change) and (old self).is_timely(change)
      }
    }
  }

pub fn Core.new(take state: Group, clock_unit: Unit?) -> Core {
  claim identical(result.state, state) and result.clock_unit == clock_unit

  Core { state, clock_unit }
}

// The reply may show changes that aren't on disk yet, so it can't be sent before
// `wait_until_saved`.
fn Core.run(edit self, request: Request) -> Reply {
  claim match request {
    :change(change) => @is_outcome(old @state, change, result)
    :read(query) => if query.time <= @state.watermark() {
      result == :snapshot(query)
    } else {
      result == :refused(:early(@state.watermark()))
    }
    :watermark => result == :ok(@state.watermark())
    :pipelines => result is :pipelines(listed) and lists(listed, @state.pipelines.progress)
  }

  claim request is :change(_) or wal.write never called

  match request {
    :change(change) => @make(change)
    :read(query) => {
      @state.check_readable(query.time) catch reason { return :refused(reason) }
      :snapshot(query)
    }
    :watermark => :ok(@state.watermark())
    :pipelines => :pipelines(@state.pipelines.progress.map((name, passed) => (name, passed)))
  }
}

// Whether each pipeline is listed once, with its progress.
spec fn lists(listed: [(Name, Mark)], progress: Map<Name, Mark>) -> Bool {
  listed.size == progress.size and every name, passed in progress { listed.has((name, passed)) }
}

// Whether the reply tells the truth about what became of a change.
spec fn Core.is_outcome(self, before: Group, change: Change, reply: Reply) -> Bool {
  is_untouched = identical(@state, before) and not wal.write returned _
  is_allowed = before.refusal(change) is none and @is_timely(change)
  match reply {
    :ok(watermark) => is_allowed
      and (any wal.write(record) returned _ { bytes.spells(record, change) })
      and @state.is_after(before, change)
      and watermark == @state.watermark()
    :refused(:future(watermark)) => is_untouched
      and before.refusal(change) is none
      and @is_too_far_ahead(change)
      and watermark == @state.watermark()
    :refused(reason) => is_untouched and before.refusal(change) == reason
    :failed(:full) => is_untouched
      and is_allowed
      and (wal.write failed :full
        or (change is :write(_, _) and config.has_memory_for_growth returned false))
    :failed(:unavailable) => is_untouched and is_allowed and wal.write failed _
    else => false
  }
}

// Whether the clock has no say in a change, or was read and allows it.
spec fn Core.is_timely(self, change: Change) -> Bool {
  if change is :progress(_, time) and @clock_unit is some(unit) {
    last Clock.now returned now and not unit.is_over_five_minutes_after(time, now)
  } else {
    true
  }
}

spec fn Core.is_too_far_ahead(self, change: Change) -> Bool {
  change is :progress(_, time)
    and @clock_unit is some(unit)
    and last Clock.now returned now
    and unit.is_over_five_minutes_after(time, now)
}

fn Core.make(edit self, change: Change) -> Reply {
  claim @is_outcome(old @state, change, result)

  if @state.refusal(change) is some(reason) { return :refused(reason) }

  // This isn't a rule of Group, since a saved report has to replay whatever the clock says by then.
  if change is :progress(_, time)
      and @clock_unit is some(unit)
      and unit.is_future(time, Clock.now()) {
    return :refused(:future(@state.watermark()))
  }

  // A full server still takes progress, so that what it holds can be read.
  if change is :write(_, _) and not config.has_memory_for_growth(room_for_reads) {
    return :failed(:full)
  }

  _ = wal.write(bytes.encode(change)) catch e {
    return :failed(if e is :full { :full } else { :unavailable })
  }

  @state.apply(change) catch _ { panic("the change was just checked") }
  :ok(@state.watermark())
}

// Looks up one row of a read that `run` has allowed.
fn Core.read(self, cell: Cell, time: Time) -> Version? {
  claim time <= @state.watermark() and @state.is_answer(cell, time, result)

  @state.read(cell, time) catch _ { panic("the watermark moved backward") }
}

// Waits until every change so far is on disk, and returns false if that can't be confirmed.
pub fn wait_until_saved() -> Bool {
  claim before wal.wait_synced(seq) { last wal.last_seq returned latest and seq == latest }
  claim result == (wal.wait_synced returned true)

  wal.wait_synced(wal.last_seq())
}

// Applies a record of the log, and returns false if it's not one that the server could have
// written.
pub fn replay(edit state: Group, record: [u8]) -> Bool {
  claim never uses Clock
  claim every change: Change {
    if bytes.spells(record, change) {
      result == ((old state).refusal(change) is none)
        and (not result or state.is_after(old state, change))
    }
  }

  claim if bytes.try_decode<Change>(record) is none { not result }

  change = bytes.try_decode<Change>(record) else return false
  state.apply(change) catch _ { return false }
  true
}

pub fn is_record(record: [u8]) -> Bool {
  claim every change: Change {
    if bytes.spells(record, change) { result }
  }

  bytes.try_decode<Change>(record) is not none
}

// Writes a checkpoint for the log, a part at a time so that clients are served meanwhile. Returns
// false if it was interrupted.
pub fn write_checkpoint(checkpoint: wal.Checkpoint) -> Bool {
  // The log replays what's written from this moment on, so no other task may run before it begins.
  claim before Engine.begin_compaction { not wal.Checkpoint.yield_now called }
  claim Engine.begin_compaction.calls.size == 1

  // It has no other way to wait, and it tells the log nothing but the parts.
  claim never uses tasks except [wal.Checkpoint.yield_now]
  claim never uses wal.Wal except [put_part, wal.Checkpoint.yield_now]

  // Each part is put once, before the next is asked for, and it reports success after the last.
  claim before Engine.next_part(_) {
    after Engine.next_part(_) returned part { put_part(part: part) returned _ }
  }

  claim before put_part(_, part) { last Engine.next_part returned latest and latest == part }
  claim before put_part(_, _) { put_part.calls.size == Engine.next_part.calls.size - 1 }
  claim if result { last Engine.next_part returned part and part.is_empty() }

  var compaction = Engine.begin_compaction()
  loop {
    part = Engine.next_part(edit compaction)
    if part.is_empty() { return true }
    put_part(checkpoint, part)
    if not checkpoint.yield_now() { return false }
  }
}

fn put_part(checkpoint: wal.Checkpoint, part: [Change]) {
  claim wal.Checkpoint.put.calls.size == part.size
  claim before wal.Checkpoint.put(_, record) {
    part.get(wal.Checkpoint.put.calls.size) is some(change) and bytes.spells(record, change)
  }

  for change in part { checkpoint.put(bytes.encode(change)) }
}

fn Core.begin_compaction(self) -> Compaction {
  claim last Compaction.begin(source) returned begun
    and identical(source, @state)
    and identical(begun, result)

  Compaction.begin(@state)
}

fn Core.next_part(self, edit compaction: Compaction) -> List<Change> {
  claim Compaction.next_part.calls.size == 1
  claim last Compaction.next_part(_, source) returned part
    and identical(source, @state)
    and part == result

  compaction.next_part(@state, writes_per_part)
}
