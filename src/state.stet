// Everything that the server knows, and the one path by which it changes. Nothing here waits or
// uses a port.
must only panic explicitly

import ./pipelines { Pipelines }
import ./terms { Mark, Name, Time }

pub const max_pipelines = 10_000

pub type Change = register(Name) | progress(Name, Time) | remove(Name)

pub type Refusal = unknown_pipeline | too_many_pipelines

pub type State { pub readonly pipelines: Pipelines = Pipelines.new() }

pub fn State.new() -> State { State {} }

pub fn State.watermark(self) -> Mark { @pipelines.watermark }

// Returns why a change can't be made, or none if it can.
pub fn State.refusal(self, change: Change) -> Refusal? {
  match change {
    :register(name) => {
      has_room = @pipelines.progress.size < max_pipelines or @pipelines.progress.has(name)
      if has_room { none } else { :too_many_pipelines }
    }
    :progress(name, _) | :remove(name) => if @pipelines.progress.has(name) {
      none
    } else {
      :unknown_pipeline
    }
  }
}

pub fn State.apply(edit self, change: Change) fails Refusal {
  if @refusal(change) is some(reason) { fail reason }
  match change {
    :register(name) => @pipelines.register(name)
    :progress(name, time) => @pipelines.report(name, time)
    :remove(name) => @pipelines.remove(name)
  }
}
