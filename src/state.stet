// Everything that the server knows: its groups, and the limits that they share. Nothing here waits
// or uses a port.
must only panic explicitly

import ./group { Change, Group }
import ./refusal { Refusal }
import ./terms {
  Cell, groups_in, Mark, Name, not_started, PairList, split_pair, Time, Value, Version,
}

pub const main_group: Name = "main"

const max_groups = 1_000
const max_pipelines = 10_000

pub type Update = create(group: Name) | change(group: Name, change: Change) | drop(group: Name)

pub fn Update.group(self) -> read Name {
  match self {
    :create(name) | :change(name, _) | :drop(name) => name
  }
}

pub type State {
  pub readonly groups: Map<Name, Group>,
  pub readonly pipeline_count: Size = 0,  // in all the groups together
}
  claim 1 <= @groups.size <= max_groups and @groups.position("main") == 0
  claim @pipeline_count == @groups.values().sum(group => group.pipeline_count())
  claim @pipeline_count <= max_pipelines

  // No group that has a watermark is ever lost, its watermark never moves backward, and nothing at
  // or below that changes.
  claim every method {
    every name, was in old @groups {
      if @groups.get(name) is some(now) {
        now.keeps_sealed(was) and now.has_cells_of(was)
      } else {
        was.watermark() == not_started
      }
    }
  }

pub spec fn State.written_at(self, name: Name, cell: Cell, time: Time) -> Value? {
  if @groups.get(name) is some(group) { group.written_at(cell, time) } else { none }
}

// Whether this is `before` with the update made, and nothing else.
pub spec fn State.is_after(self, before: State, update: Update) -> Bool {
  name = update.group()
  is_made = if update is :drop(_) {
    before.groups.get(name) is some(was)
      and not @groups.has(name)
      and @groups.size == before.groups.size - 1
      and @pipeline_count == before.pipeline_count - was.pipeline_count()
  } else if before.groups.get(name) is some(was) {
    @groups.get(name) is some(now)
      and @groups.size == before.groups.size
      and @pipeline_count - before.pipeline_count == now.pipeline_count() - was.pipeline_count()
      and if update is :change(_, change) { now.is_after(was, change) } else { identical(now, was) }
  } else {
    @groups.get(name) is some(now)
      and @groups.size == before.groups.size + 1
      and @pipeline_count == before.pipeline_count
      and update is :create(_)
      and now.is_new()
  }

  is_made and every other: Name {
    other == name or identical(@groups.get(other), before.groups.get(other))
  }
}

pub fn State.new() -> State {
  claim result.groups.size == 1 and result.groups["main"].is_new() and result.pipeline_count == 0

  var groups = Map<Name, Group>()
  groups[main_group] = Group.new()
  State { groups }
}

pub fn State.group(self, name: Name) -> read Group fails Refusal {
  @groups.get(name) else fail Refusal.unknown_group
}

// Returns why an update can't be made, or none if it can.
pub fn State.refusal(self, update: Update) -> Refusal? {
  // The limits are written out, so that a slip in a constant doesn't change the claims too.
  claim if update is :create(name) {
    if @groups.has(name) or @groups.size < 1_000 {
      result is none
    } else {
      result == :too_many_groups
    }
  }

  claim if update is :change(name, change) {
    if @groups.get(name) is some(group) {
      if change is :register(pipeline)
          and not group.pipelines.progress.has(pipeline)
          and @groups.values().sum(it => it.pipelines.progress.size) == 10_000 {
        result == :too_many_pipelines
      } else {
        result == group.refusal(change)
      }
    } else {
      result == :unknown_group
    }
  }

  claim if update is :drop(name) {
    if @groups.get(name) is some(group) {
      if name != "main" and group.watermark() == not_started {
        result is none
      } else {
        result == :cannot_drop
      }
    } else {
      result == :unknown_group
    }
  }

  match update {
    :create(name) => if @groups.size < max_groups or @groups.has(name) {
      none
    } else {
      :too_many_groups
    }
    :change(name, change) => {
      group = @groups.get(name) else return :unknown_group
      is_new_pipeline = change is :register(pipeline) and not group.pipelines.progress.has(pipeline)
      if is_new_pipeline and @pipeline_count >= max_pipelines { return :too_many_pipelines }
      group.refusal(change)
    }
    :drop(name) => {
      group = @groups.get(name) else return :unknown_group

      // Once it has a watermark, a read of it may have been answered, and that answer is final.
      if name == main_group or group.watermark() != not_started { :cannot_drop } else { none }
    }
  }
}

// Returns the group that a drop has taken out, since freeing it can take a long time.
pub fn State.apply(edit self, update: Update) -> ignorable Group? fails Refusal {
  claim succeeds == ((old self).refusal(update) is none)
  claim if (old self).refusal(update) is some(reason) { fails reason }
  claim if fails { identical(self, old self) }
  claim if succeeds { @is_after(old self, update) }

  claim if succeeds { (result is not none) == (update is :drop(_)) }

  // Nothing that's done in one group, or to it, changes another.
  claim every other: Name {
    other == update.group() or identical(@groups.get(other), (old @groups).get(other))
  }

  // A drop never takes away an answer.
  claim if succeeds and update is :drop(name) {
    every time: Time { not (old self).is_readable(name, time) }
  }

  // However many pipelines the other groups have, one that's registered is never locked out.
  claim if update
      is :change(name, :register(pipeline) | :progress(pipeline, _) | :remove(pipeline)) {
    if (old @groups).get(name) is some(group) and group.pipelines.progress.has(pipeline) {
      succeeds
    }
  }

  if @refusal(update) is some(reason) { fail reason }
  match update {
    :create(name) => if not @groups.has(name) { @groups[name] = Group.new() }
    :change(name, change) => {
      edit group = @groups.get(name) else panic("the group was just found")
      elsewhere = @pipeline_count - group.pipeline_count()
      group.apply(change)
      @pipeline_count = elsewhere + group.pipeline_count()
    }
    :drop(name) => {
      group = @groups.swap_remove(name) else panic("the group was just found")
      @pipeline_count -= group.pipeline_count()
      return group
    }
  }

  none
}

// Whether a read of a group at this time is answered.
pub spec fn State.is_readable(self, name: [u8], time: Time) -> Bool {
  @groups.get(name) is some(group) and time <= group.watermark()
}

// Returns why a join's groups can't all be read at a time, or none if they can.
pub fn State.join_refusal(self, pairs: PairList, time: Time) -> Refusal? {
  claim (result is none) == every name in groups_in(pairs) { @is_readable(name, time) }
  claim (result is some(:unknown_group)) == any name in groups_in(pairs) { not @groups.has(name) }
  claim result is none | some(:unknown_group | :early_in(_, _))
  claim if result is some(:early_in(watermark, name)) {
    watermark < time and @is_slowest(groups_in(pairs), name, watermark)
  }

  var lowest: Mark = time, refusal: Refusal? = none
  spec names = groups_in(pairs)
  spec var lowest_at = 0
  for at, pair in pairs.split('\n') {
    invariant every i in 0..at {
      @groups.get(names[i]) is some(it) and it.watermark() >= lowest
    }

    invariant if refusal is some(:early_in(watermark, slowest)) {
      watermark == lowest
        and lowest < time
        and 0 <= lowest_at < at
        and names[lowest_at] == slowest
        and @groups.get(slowest)?.watermark() == lowest
        and every i in 0..lowest_at {
          @groups.get(names[i]) is some(it) and it.watermark() > lowest
        }
    } else {
      refusal is none and lowest == time
    }

    (name, _) = split_pair(pair)
    prove names[at] == name
    group = @groups.get(name) else return :unknown_group
    if group.watermark() < lowest {
      lowest = group.watermark()
      refusal = :early_in(lowest, name)
      spec lowest_at = at
    }
  }

  refusal
}

// Whether no named group has a lower watermark than this one's, and none before it has the same.
spec fn State.is_slowest(self, names: [List<u8>], slowest: Str, watermark: Mark) -> Bool {
  @groups.get(slowest)?.watermark() == watermark and any at in 0..names.size {
    names[at] == slowest and every i, name in names {
      @groups.get(name) is some(group)
        and (group.watermark() > watermark or (group.watermark() == watermark and i >= at))
    }
  }
}

// Returns what a cell of a group held at a time, or none if it had no value yet.
pub fn State.read(self, name: Name, cell: Cell, time: Time) -> Version? fails Refusal {
  claim succeeds == @is_readable(name, time)
  claim if succeeds { @groups[name].is_answer(cell, time, result) }

  @group(name).read(cell, time)
}

// The harm that the server exists to prevent, in a reader's terms: a read that was answered gets
// the same answer after any updates at all, in any groups. Only the prover uses this.
pub fn is_answer_final(
  take state: State,
  name: Name,
  cell: Cell,
  time: Time,
  updates: [Update],
) -> Bool {
  claim result

  answer = state.read(name, cell, time) catch _ { return true }
  spec before = state.groups[name]
  for update in updates {
    invariant state.groups.has(name) and time <= state.groups[name].watermark()
    invariant every past: Time {
      if past <= time {
        state.groups[name].written_at(cell, past) == before.written_at(cell, past)
      }
    }

    state.apply(update) catch _ {}
  }

  again = state.read(name, cell, time) catch _ { return false }
  again == answer
}

// The harm that a drop must never do. Whatever updates follow it, a group of that name has no value
// or pipeline but those that they give it. Only the prover uses this.
pub fn is_drop_final(
  take state: State,
  name: Name,
  updates: [Update],
  cell: Cell,
  version: Version,
  pipeline: Name,
) -> ProofOnly<Bool> {
  claim result

  state.apply(:drop(name)) catch _ { return proof_only(true) }
  for at, update in updates {
    invariant state.has_only_from(updates[..at], name, cell, version, pipeline)

    state.apply(update) catch _ {}
  }

  proof_only(state.has_only_from(updates, name, cell, version, pipeline))
}

// Whether the group has this value only if the updates write it, and this pipeline only if they
// register it.
spec fn State.has_only_from(
  self,
  updates: [Update],
  name: Name,
  cell: Cell,
  version: Version,
  pipeline: Name,
) -> Bool {
  group = @groups.get(name) else return true
  (group.written_at(cell, version.time) != version.value
      or updates.has(:change(name, :write(cell, version))))
    and (not group.pipelines.progress.has(pipeline)
      or updates.has(:change(name, :register(pipeline))))
}
