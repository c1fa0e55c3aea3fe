// Some pipelines, their watermark and the values that it seals, and the one path by which they
// change. Nothing here waits or uses a port.
must only panic explicitly

import bytes { Bytes }
import ./history { History }
import ./pipelines { Pipelines }
import ./refusal { Refusal }
import ./terms { Cell, Mark, Name, not_started, Time, Value, Version }

pub type Change = register(Name) | progress(Name, Time) | remove(Name) | write(Cell, Version)

// The log's records hold these.
pub Change is Bytes { is_saved = true }

pub type Group {
  pub readonly pipelines: Pipelines = Pipelines.new(),
  pub readonly histories: Map<Cell, History> = Map(),
}
  // The watermark never moves backward, and nothing at or below it ever changes.
  claim every method { @keeps_sealed(old self) }

  // A cell keeps its position, which is how a compaction knows where it has got to.
  claim every method { @has_cells_of(old self) }

pub spec fn Group.keeps_sealed(self, earlier: Group) -> Bool {
  @watermark() >= earlier.watermark() and every cell: Cell, time: Time {
    if time <= earlier.watermark() { @written_at(cell, time) == earlier.written_at(cell, time) }
  }
}

// Whether it begins with the same cells as an earlier group, in the same order.
pub spec fn Group.has_cells_of(self, earlier: Group) -> Bool {
  earlier.histories.size <= @histories.size and every i, entry in earlier.histories.entry_list() {
    @histories.entry_list()[i].key == entry.key
  }
}

// The value of the last accepted write to a cell with exactly this time.
pub spec fn Group.written_at(self, cell: Cell, time: Time) -> Value? {
  if @histories.get(cell) is some(history) { history.written_at(time) } else { none }
}

// Whether this is `before` with the change made, and nothing else. The claims on Pipelines say
// where that leaves the watermark, unless there's no pipeline to follow.
pub spec fn Group.is_after(self, before: Group, change: Change) -> Bool {
  @has_values_after(before, change)
    and @has_progress_after(before, change)
    and @pipeline_count()
      == before.pipeline_count() + match change {
        :register(name) if not before.pipelines.progress.has(name) => 1
        :remove(_) => -1
        else => 0
      }
    and (not @pipelines.progress.is_empty() or @watermark() == before.watermark())
}

// A write wins over any earlier one with the same time, and no other value is added or lost.
spec fn Group.has_values_after(self, before: Group, change: Change) -> Bool {
  every cell: Cell, time: Time {
    if change is :write(target, version) and target == cell and version.time == time {
      @written_at(cell, time) == version.value
    } else {
      @written_at(cell, time) == before.written_at(cell, time)
    }
  }
}

// A pipeline's progress comes only from its own reports, and only its removal unregisters it.
spec fn Group.has_progress_after(self, before: Group, change: Change) -> Bool {
  every name: Name {
    was = before.pipelines.progress.get(name)
    now = @pipelines.progress.get(name)
    match change {
      :register(it) if it == name => now == (was else before.watermark())
      :progress(it, time) if it == name => was is some(passed) and now == max(passed, time)
      :remove(it) if it == name => now is none
      else => now == was
    }
  }
}

// Whether `answer` is the cell's latest value that isn't after `time`, or none if it has no such.
pub spec fn Group.is_answer(self, cell: Cell, time: Time, answer: Version?) -> Bool {
  was_written = if answer is some(found) {
    found.time <= time and @written_at(cell, found.time) == found.value
  } else {
    true
  }

  was_written and every other: Time {
    if other <= time and @written_at(cell, other) is not none {
      answer is some(found) and other <= found.time
    }
  }
}

pub spec fn Group.is_new(self) -> Bool {
  @pipelines.progress.is_empty()
    and @watermark() == not_started
    and every cell: Cell, time: Time { @written_at(cell, time) is none }
}

pub fn Group.new() -> Group {
  claim result.is_new()

  Group {}
}

pub fn Group.into_histories(take self) -> Map<Cell, History> { take @histories }

pub fn Group.watermark(self) -> Mark { @pipelines.watermark }

pub fn Group.pipeline_count(self) -> Size { @pipelines.progress.size }

// Returns why a change can't be made, or none if it can.
pub fn Group.refusal(self, change: Change) -> Refusal? {
  // A change is refused for the reasons that README.md gives, and no others.
  claim (result is some(:late(_)))
    == (change is :write(_, version) and version.time <= @pipelines.watermark)
  claim (result is some(:unknown_pipeline))
    == (change is :progress(name, _) | :remove(name) and not @pipelines.progress.has(name))
  claim result is none | some(:late(_) | :unknown_pipeline)
  claim if result is some(:late(given)) { given == @pipelines.watermark }

  match change {
    :write(_, version) => if version.time > @watermark() { none } else { :late(@watermark()) }
    :register(_) => none
    :progress(name, _) | :remove(name) => if @pipelines.progress.has(name) {
      none
    } else {
      :unknown_pipeline
    }
  }
}

pub fn Group.apply(edit self, change: Change) fails Refusal {
  claim succeeds == ((old self).refusal(change) is none)
  claim if (old self).refusal(change) is some(reason) { fails reason }
  claim if fails { identical(self, old self) }

  // No pipeline is locked out: once registered, it can always register again, report any time and
  // leave.
  claim if change is :register(name) | :progress(name, _) | :remove(name) {
    if (old @pipelines.progress).has(name) { succeeds }
  }

  claim if change is :write(_, version) { succeeds == (version.time > old @watermark()) }
  claim if succeeds { @is_after(old self, change) }

  if @refusal(change) is some(reason) { fail reason }
  match change {
    :register(name) => @pipelines.register(name)
    :progress(name, time) => @pipelines.report(name, time)
    :remove(name) => @pipelines.remove(name)
    :write(cell, version) => @histories.get_or_insert(cell, History.new()).put(version)
  }
}

pub fn Group.check_readable(self, time: Time) fails Refusal {
  if time > @watermark() { fail Refusal.early(@watermark()) }
}

// Returns what a cell held at a time, or none if it had no value yet.
pub fn Group.read(self, cell: Cell, time: Time) -> Version? fails Refusal {
  claim if time <= @watermark() { succeeds } else { fails :early(given) and given == @watermark() }
  claim if succeeds { @is_answer(cell, time, result) }

  @check_readable(time)
  (try @histories.get(cell)).as_of(time)
}
