// Lists updates that rebuild a State, to take the place of a log that has grown. That drops old
// progress reports and overwritten ties, which would otherwise pile up for ever.
//
// The list is made in parts, and the State goes on changing between them. Those updates are
// replayed after the list, which works because of its order:
// - The groups come first, as they were at the start.
// - Their values come next, while there's no watermark to refuse them. Some may be newer than the
//   start of the compaction, but then their own writes are replayed as well, in order. If a group
//   is dropped meanwhile, its values may be missing, or be those of a new group of the same name,
//   but then the drop is replayed as well, and throws them all away.
// - Then every group's watermark is raised, by a stand-in pipeline. That's before any group has its
//   real pipelines, which could take all the room that the groups share.
// - The pipelines come last, as they were at the start. So each later update meets the same
//   watermarks and pipelines that it met the first time.
//
// `is_restart_lossless`, in proofs/compaction.stet, proves that.
must only panic explicitly

part proofs/compaction

import ./group { Change, Group }
import ./pipelines { Pipelines }
import ./state { main_group, State, Update }
import ./terms { Cell, Mark, Name, not_started, Time, Value }

// The size of part that the server asks for. With the largest values, that's about 8 MB.
pub const writes_per_part = 128

pub type Compaction { sections: List<Section>, finished_count: Size = 0 }

// A group's values take many parts, and any other section takes one.
type Section = whole(List<Update>) | values(Cursor)

pub fn Compaction.begin(state: State) -> Compaction {
  groups = state.groups
  creations = groups.map((name, _) => Section.whole(create(name)))
  values = groups.map((name, group) => Section.values(Cursor.begin(name, group)))
  watermarks = groups.map((name, group) => Section.whole(raise(name, group.watermark())))
  pipelines = groups.map((name, group) => Section.whole(rebuild(name, group.pipelines)))
  Compaction { sections: creations + values + watermarks + pipelines }
}

// Returns the next part, which has at most `max_writes` writes and may be empty, or none at the
// end.
pub fn Compaction.next_part(edit self, state: State, max_writes: Size) -> List<Update>? {
  require max_writes > 0

  edit section = @sections.get(@finished_count) else return none
  match edit section {
    :whole(updates) => {
      @finished_count += 1
      updates
    }
    :values(cursor) => {
      writes = cursor.next_writes(state, max_writes)
      if writes.is_empty() { @finished_count += 1 }
      writes
    }
  }
}

// How far the listing of one group's values has got.
type Cursor {
  group: Name,
  cell_count: Size,
  cell_index: Size = 0,
  listed_up_to: Mark = not_started,  // within the cell at cell_index
}
  claim @cell_index <= @cell_count

// Whether the cursor has yet to reach this time in the cell at `index`.
spec fn Cursor.is_ahead(self, index: Int, time: Time) -> Bool {
  index < @cell_count and (index > @cell_index or (index == @cell_index and time > @listed_up_to))
}

// Whether the group is there, with at least as many cells as the cursor began with.
spec fn Cursor.has_cells_in(self, state: State) -> Bool {
  state.groups.get(@group) is some(group) and group.histories.size >= @cell_count
}

// Whether the update is a write of a value that the named group has.
spec fn is_held(update: Update, name: Name, state: State) -> Bool {
  update is :change(group, :write(cell, version))
    and group == name
    and state.written_at(name, cell, version.time) == version.value
}

spec fn writes_to(update: Update, name: Name, cell: Cell, time: Time) -> Bool {
  update is :change(group, :write(target, version))
    and group == name
    and target == cell
    and version.time == time
}

fn Cursor.begin(name: Name, group: Group) -> Cursor {
  Cursor { group: name, cell_count: group.histories.size }
}

// Returns at most `max_writes` more of the group's values, or an empty list at the end.
fn Cursor.next_writes(edit self, state: State, max_writes: Size) -> List<Update> {
  require max_writes > 0

  // It passes no value without listing it.
  claim if @has_cells_in(state) {
    every index in 0..@cell_count {
      every time: Time {
        cell = state.groups[@group].histories.key_at(index)
        if (old self).is_ahead(index, time) and state.written_at(@group, cell, time) is not none {
          @is_ahead(index, time) or any update in result { writes_to(update, @group, cell, time) }
        }
      }
    }
  }

  // It makes up no value, and doesn't stop early.
  claim every update in result { is_held(update, @group, state) }
  claim if result.is_empty() and @has_cells_in(state) { @cell_index == @cell_count }

  // Only a drop takes away a group or its cells, and then none of its values are needed.
  group = state.groups.get(@group) else return []
  if group.histories.size < @cell_count { return [] }
  var part = List<Update>()
  while @cell_index < @cell_count and part.size < max_writes {
    // Each cell keeps its position, for as long as its group lasts.
    if group.histories.value_at(@cell_index).first_after(@listed_up_to) is some(version) {
      @listed_up_to = version.time
      part.push(:change(@group, :write(group.histories.key_at(@cell_index), version)))
    } else {
      @cell_index += 1
      @listed_up_to = not_started
    }
  }

  part
}

fn create(name: Name) -> List<Update> {
  claim creates(result, name)

  if name == main_group { [] } else { [:create(name)] }
}

// A stand-in raises the watermark, which may have outlasted every real pipeline.
fn raise(name: Name, watermark: Mark) -> List<Update> {
  claim raises(result, name, watermark)

  time = Time.of(watermark) else return []
  [
    :change(name, :register("stand-in")),
    :change(name, :progress("stand-in", time)),
    :change(name, :remove("stand-in")),
  ]
}

fn rebuild(name: Name, pipelines: Pipelines) -> List<Update> {
  claim rebuilds(result, name, pipelines)

  pipelines.progress.map((pipeline, _) => Update.change(name, :register(pipeline)))
    + reports(name, pipelines)
}

fn reports(name: Name, pipelines: Pipelines) -> List<Update> {
  claim every update in result { is_report(update, name, pipelines) }
  claim every pipeline, passed in pipelines.progress {
    passed == not_started or result.has(:change(name, :progress(pipeline, passed)))
  }

  pipelines.progress.filter_map((pipeline, passed) => {
    Update.change(name, :progress(pipeline, try Time.of(passed)))
  })
}
