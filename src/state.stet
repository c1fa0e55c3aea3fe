// Everything that the server knows, and the one path by which it changes. Nothing here waits or
// uses a port.
must only panic explicitly

import ./history { History }
import ./pipelines { Pipelines }
import ./terms { Cell, Mark, Name, Time, Version }

pub const max_pipelines = 10_000

pub type Change = register(Name) | progress(Name, Time) | remove(Name) | write(Cell, Version)

pub type Refusal =
  | late(watermark: Mark)   // The write is at or below the watermark.
  | early(watermark: Mark)  // The read is above it.
  | unknown_pipeline
  | too_many_pipelines

pub type State {
  pub readonly pipelines: Pipelines = Pipelines.new(),
  histories: Map<Cell, History> = Map(),
}

pub fn State.new() -> State { State {} }

pub fn State.watermark(self) -> Mark { @pipelines.watermark }

// Returns why a change can't be made, or none if it can.
pub fn State.refusal(self, change: Change) -> Refusal? {
  match change {
    :write(_, version) => if version.time > @watermark() { none } else { :late(@watermark()) }
    :register(name) => {
      has_room = @pipelines.progress.size < max_pipelines or @pipelines.progress.has(name)
      if has_room { none } else { :too_many_pipelines }
    }
    :progress(name, _) | :remove(name) => if @pipelines.progress.has(name) {
      none
    } else {
      :unknown_pipeline
    }
  }
}

pub fn State.apply(edit self, change: Change) fails Refusal {
  if @refusal(change) is some(reason) { fail reason }
  match change {
    :register(name) => @pipelines.register(name)
    :progress(name, time) => @pipelines.report(name, time)
    :remove(name) => @pipelines.remove(name)
    :write(cell, version) => @histories.get_or_insert(cell, History.new()).put(version)
  }
}

pub fn State.check_readable(self, time: Time) fails Refusal {
  if time > @watermark() { fail Refusal.early(@watermark()) }
}

// Returns what a cell held at a time, or none if it had no value yet.
pub fn State.read(self, cell: Cell, time: Time) -> Version? fails Refusal {
  @check_readable(time)
  (try @histories.get(cell)).as_of(time)
}
