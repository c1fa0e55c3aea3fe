// Runs requests on the one State that all connections share, and logs its changes. No other task
// runs during a call of the port, which is what puts overlapping requests in a one-at-a-time order.
must only panic explicitly

import server/config
import server/wal
import ./clock { Unit }
import ./compaction { Compaction, writes_per_part }
import ./memory
import ./protocol { Reply, Request }
import ./records
import ./state { State, Update }
import ./terms { Cell, Mark, Name, Time, Version }
import ./trash { Trash }

pub shared port Engine = Core { run, read, begin_compaction, next_part }

// With no `clock_unit`, a report may have any time.
pub type Core { state: State, clock_unit: Unit? }
  claim every method { @clock_unit == old @clock_unit }

  // The state changes only by the update that has just been logged, and by every such update. It
  // has to be in the same method, or a compaction could begin in between and leave it out.
  claim every method { wal.write.calls.size <= 1 }
  claim every method { wal.write returned _ or identical(@state, old @state) }
  claim every method {
    every wal.write(record) returned _ {
      any update: Update {
        records.holds(record, update)
          and (old @state).refusal(update) is none
          and @state.is_after(old @state, update)
      }
    }
  }

  // No report is logged, and so none is accepted, if it's too far ahead of the clock.
  claim every method {
    before wal.write(record) {
      any update: Update {
        records.holds(record, update) and (old self).is_timely(update)
      }
    }
  }

pub fn Core.new(take state: State, clock_unit: Unit?) -> Core {
  claim identical(result.state, state) and result.clock_unit == clock_unit

  Core { state, clock_unit }
}

// The reply may show changes that aren't on disk yet, so it can't be sent before
// `wait_until_saved`.
fn Core.run(edit self, request: Request) -> Reply {
  claim match request {
    :update(update) => @is_outcome(old @state, update, result)
    :read(read) => if @state.groups.get(read.group) is some(group) {
      if read.time <= group.watermark() {
        result == :read(read)
      } else {
        result == :refused(:early(group.watermark()))
      }
    } else {
      result == :refused(:unknown_group)
    }
    :join(join) => if @state.join_refusal(join.pairs, join.time) is some(reason) {
      result == :refused(reason)
    } else {
      result == :join(join)
    }
    :watermark(name) => if @state.groups.get(name) is some(group) {
      result == :ok(group.watermark())
    } else {
      result == :refused(:unknown_group)
    }
    :pipelines(name) => if @state.groups.get(name) is some(group) {
      result is :listing(listed) and lists(listed, group.pipelines.progress)
    } else {
      result == :refused(:unknown_group)
    }
    :groups => result is :listing(listed)
      and listed.size == @state.groups.size
      and every name, group in @state.groups { listed.has((name, group.watermark())) }
  }

  claim request is :update(_) or wal.write never called

  {
    match request {
      :update(update) => @make(update)
      :read(read) => {
        @state.group(read.group).check_readable(read.time)
        :read(read)
      }
      :join(join) => {
        if @state.join_refusal(join.pairs, join.time) is some(reason) { fail reason }
        :join(join)
      }
      :watermark(name) => :ok(@state.group(name).watermark())
      :pipelines(name) => :listing(
        @state.group(name).pipelines.progress.map((pipeline, passed) => (pipeline, passed))
      )
      :groups => :listing(@state.groups.map((name, group) => (name, group.watermark())))
    }
  } catch reason {
    :refused(reason)
  }
}

// Whether each pipeline is listed once, with its progress.
spec fn lists(listed: [(Name, Mark)], progress: Map<Name, Mark>) -> Bool {
  listed.size == progress.size and every name, passed in progress { listed.has((name, passed)) }
}

// Whether the reply tells the truth about what became of an update.
spec fn Core.is_outcome(self, before: State, update: Update, reply: Reply) -> Bool {
  is_untouched = identical(@state, before) and not wal.write returned _
  is_allowed = before.refusal(update) is none and @is_timely(update)
  is_made = is_allowed
    and (any wal.write(record) returned _ { records.holds(record, update) })
    and @state.is_after(before, update)
  match reply {
    :ok(watermark) => is_made and @state.groups.get(update.group())?.watermark() == watermark
    :dropped(_) => is_made and update is :drop(_)
    :refused(:future(watermark)) => is_untouched
      and before.refusal(update) is none
      and @is_too_far_ahead(update)
      and @state.groups.get(update.group())?.watermark() == watermark
    :refused(reason) => is_untouched and before.refusal(update) == reason
    :failed(:full) => is_untouched
      and is_allowed
      and (wal.write failed :full
        or (update is :change(_, :write(_, _)) and config.has_memory_for_growth returned false))
    :failed(:unavailable) => is_untouched and is_allowed and wal.write failed _
    else => false
  }
}

// Whether the clock has no say in an update, or was read and allows it.
spec fn Core.is_timely(self, update: Update) -> Bool {
  if update is :change(_, :progress(_, time)) and @clock_unit is some(unit) {
    last Clock.now returned now and not unit.is_over_five_minutes_after(time, now)
  } else {
    true
  }
}

spec fn Core.is_too_far_ahead(self, update: Update) -> Bool {
  update is :change(_, :progress(_, time))
    and @clock_unit is some(unit)
    and last Clock.now returned now
    and unit.is_over_five_minutes_after(time, now)
}

fn Core.make(edit self, update: Update) -> Reply {
  claim @is_outcome(old @state, update, result)

  if @state.refusal(update) is some(reason) { return :refused(reason) }

  // This isn't a rule of State, since a saved report has to replay whatever the clock says by then.
  if update is :change(_, :progress(_, time))
      and @clock_unit is some(unit)
      and unit.is_future(time, Clock.now()) {
    return :refused(:future(@watermark_after(update)))
  }

  // A full server still takes progress, so that what it holds can be read, and drops.
  if update is :change(_, :write(_, _)) and not memory.has_room_for_write() {
    return :failed(:full)
  }

  _ = wal.write(records.encode(update)) catch e {
    return :failed(if e is :full { :full } else { :unavailable })
  }

  dropped = @state.apply(update) catch _ { panic("the update was just checked") }
  group = take dropped else return :ok(@watermark_after(update))
  :dropped(Trash.add(group))
}

fn Core.watermark_after(self, update: Update) -> Mark {
  (@state.groups.get(update.group()) else panic("the update was just checked")).watermark()
}

// Looks up one row of a read or a join that `run` has allowed.
fn Core.read(self, name: Name, cell: Cell, time: Time) -> Version? {
  claim @state.groups.get(name) is some(group)
    and time <= group.watermark()
    and group.is_answer(cell, time, result)

  @state.read(name, cell, time) catch _ {
    panic("a group was lost, or its watermark moved backward")
  }
}

// Waits until every change so far is on disk, and returns false if that can't be confirmed.
pub fn wait_until_saved() -> Bool {
  claim before wal.wait_synced(seq) { last wal.last_seq returned latest and seq == latest }
  claim result == (wal.wait_synced returned true)

  wal.wait_synced(wal.last_seq())
}

// This and `next_part` let checkpoint.stet list the state.
fn Core.begin_compaction(edit self) -> Compaction {
  claim last Compaction.begin(source) returned begun
    and identical(source, @state)
    and identical(begun, result)

  Compaction.begin(@state)
}

fn Core.next_part(self, edit compaction: Compaction) -> List<Update>? {
  claim Compaction.next_part.calls.size == 1
  claim last Compaction.next_part(_, source) returned part
    and identical(source, @state)
    and part == result

  compaction.next_part(@state, writes_per_part)
}
