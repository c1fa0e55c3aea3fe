// Lists changes that rebuild a Group, to take the place of a log that has grown. That drops old
// progress reports and overwritten ties, which would otherwise pile up for ever.
//
// The list is made in parts, and the Group goes on changing between them. Those changes are
// replayed after the list, which works for two reasons:
// - The values come first, while there's no watermark to refuse them. Some may be newer than the
//   start of the compaction, but then their own writes are replayed as well, in order.
// - The pipelines come last, as they were at the start. So each later change meets the same
//   watermark and pipelines that it met the first time.
//
// `is_restart_lossless`, in proofs/compaction.stet, proves that.
must only panic explicitly

part proofs/compaction

import ./pipelines { Pipelines }
import ./group { Change, Group }
import ./terms { Cell, Mark, Name, not_started, Time }

pub type Compaction {
  pipeline_changes: List<Change>,
  cell_count: Size,
  cell_index: Size = 0,
  listed_up_to: Mark = not_started,  // within the cell at cell_index
}
  claim @cell_index <= @cell_count
  claim every change in @pipeline_changes { change is not :write(_, _) }

// Whether the compaction has yet to reach this time in the cell at `index`.
spec fn Compaction.is_ahead(self, index: Int, time: Time) -> Bool {
  index < @cell_count and (index > @cell_index or (index == @cell_index and time > @listed_up_to))
}

// Whether the change is a write of a value that the state has.
spec fn is_held(change: Change, state: Group) -> Bool {
  change is :write(cell, version) and state.written_at(cell, version.time) == version.value
}

spec fn writes_to(change: Change, cell: Cell, time: Time) -> Bool {
  change is :write(target, version) and target == cell and version.time == time
}

pub fn Compaction.begin(state: Group) -> Compaction {
  claim every index in 0..state.histories.size {
    every time: Time { result.is_ahead(index, time) }
  }

  Compaction { pipeline_changes: rebuild(state.pipelines), cell_count: state.histories.size }
}

// Returns the next changes, with at most `max_writes` writes, or an empty list at the end.
pub fn Compaction.next_part(edit self, state: Group, max_writes: Size) -> List<Change> {
  require max_writes > 0

  // It passes no value without listing it.
  claim every index in 0..@cell_count {
    every time: Time {
      cell = state.histories.key_at(index)
      if (old self).is_ahead(index, time) and state.written_at(cell, time) is not none {
        @is_ahead(index, time) or any change in result { writes_to(change, cell, time) }
      }
    }
  }

  // It makes up no value, and the pipelines come once, after all the cells.
  claim if old @cell_index == @cell_count { result == old @pipeline_changes }
  claim if result.first() is some(:write(_, _)) {
    (every change in result { is_held(change, state) })
      and @pipeline_changes == old @pipeline_changes
  } else {
    @cell_index == @cell_count and result == old @pipeline_changes and @pipeline_changes.is_empty()
  }

  if state.histories.size < @cell_count { panic("a cell was removed") }
  var part = List<Change>()
  while @cell_index < @cell_count and part.size < max_writes {
    invariant every index in 0..@cell_count {
      every time: Time {
        cell = state.histories.key_at(index)
        if (old self).is_ahead(index, time) and state.written_at(cell, time) is not none {
          @is_ahead(index, time) or any change in part { writes_to(change, cell, time) }
        }
      }
    }

    // Cells are never removed, so each keeps its position.
    if state.histories.value_at(@cell_index).first_after(@listed_up_to) is some(version) {
      @listed_up_to = version.time
      part.push(:write(state.histories.key_at(@cell_index), version))
    } else {
      @cell_index += 1
      @listed_up_to = not_started
    }
  }

  if part.is_empty() { replace(edit @pipeline_changes, []) } else { part }
}

fn rebuild(pipelines: Pipelines) -> List<Change> {
  claim rebuilds(result, pipelines)

  var changes = List<Change>()

  // A stand-in raises the watermark, which may have outlasted every real pipeline.
  if Time.of(pipelines.watermark) is some(time) {
    changes.append([:register("stand-in"), :progress("stand-in", time), :remove("stand-in")])
  }

  changes + pipelines.progress.map((name, _) => Change.register(name)) + reports(pipelines)
}

fn reports(pipelines: Pipelines) -> List<Change> {
  claim every change in result {
    change is :progress(name, time) and pipelines.progress.get(name) == time
  }

  claim every name, passed in pipelines.progress {
    passed == not_started or result.has(:progress(name, passed))
  }

  pipelines.progress.filter_map((name, passed) => Change.progress(name, try Time.of(passed)))
}
