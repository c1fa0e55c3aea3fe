// The proof that a restart from a compacted log loses nothing. Only the prover uses this code.
part of compaction

// A place where a value may be written.
pub data Spot { group: Name, cell: Cell, time: Time }

// The harm that a compaction must never do. Clients ask for one list of updates in `meanwhile`
// before each part, and then for those in `afterward`. A restart replays the parts, and the updates
// that were logged since the compaction began. It has to accept them all, and end with the same
// groups, the same pipelines and watermark in each, and the same value at any spot.
pub fn is_restart_lossless(
  start: State,
  max_writes: Size,
  meanwhile: [List<Update>],
  afterward: [Update],
  spot: Spot,
) -> ProofOnly<Bool> {
  require max_writes > 0
  claim result

  var server = Server.new(start), compaction = Compaction.begin(start), restarted = State.new()
  var round = 0
  loop {
    invariant identical(server.states[0], start)
    invariant compaction.is_of(start)
    invariant has_sections(restarted, start, compaction.finished_count)
    invariant is_replaced(server.log, spot)
      or value_at(restarted, spot) == value_at(start, spot)
      or (value_at(restarted, spot) is none and compaction.is_ahead(start, spot))

    if meanwhile.get(round) is some(updates) { server.serve(updates) }
    done = compaction.finished_count
    spec earlier = compaction
    part = compaction.next_part(server.state, max_writes) else break
    count = start.groups.size
    prove if not is_dropped(server.log, spot.group)
        and earlier.is_ahead(start, spot)
        and value_at(server.state, spot) is not none {
      compaction.is_ahead(start, spot) or is_written(part, spot)
    } by {
      if start.groups.position(spot.group) is some(i)
          and start.groups.value_at(i).histories.position(spot.cell) is some(index) {
        prove server.state.groups[spot.group].has_cells_of(start.groups.value_at(i))
        prove server.state.groups[spot.group].histories.key_at(index) == spot.cell
        cases done == count + i
      }
    }

    is_accepted = if done < count {
      replay_creation(edit restarted, part, start, done)
    } else if done < 2 * count {
      replay_values(edit restarted, part, start.groups.key_at(done - count), server.state)
    } else if done < 3 * count {
      (name, group) =
        (start.groups.key_at(done - 2 * count), start.groups.value_at(done - 2 * count))
      replay_watermark(edit restarted, part, name, group.watermark())
    } else {
      (name, group) =
        (start.groups.key_at(done - 3 * count), start.groups.value_at(done - 3 * count))
      replay_pipelines(edit restarted, part, name, group.pipelines)
    }

    if not is_accepted { return proof_only(false) }
    round += 1
  }

  server.serve(afterward)
  if not replay_log(edit restarted, server, spot) { return proof_only(false) }
  proof_only(
    are_alike(restarted, server.state) and value_at(restarted, spot) == value_at(server.state, spot)
  )
}

spec fn value_at(state: State, spot: Spot) -> Value? {
  state.written_at(spot.group, spot.cell, spot.time)
}

// Whether two states have the same groups, with the same pipelines and watermarks.
spec fn are_alike(a: State, b: State) -> Bool {
  a.groups.size == b.groups.size and a.pipeline_count == b.pipeline_count and every name: Name {
    if b.groups.get(name) is some(group) {
      a.groups.get(name) is some(other) and has_pipelines(other, group.pipelines)
    } else {
      not a.groups.has(name)
    }
  }
}

spec fn has_pipelines(group: Group, pipelines: Pipelines) -> Bool {
  group.pipelines.watermark == pipelines.watermark
    and group.pipelines.progress == pipelines.progress
}

spec fn is_write_at(update: Update, spot: Spot) -> Bool {
  writes_to(update, spot.group, spot.cell, spot.time)
}

spec fn is_written(updates: [Update], spot: Spot) -> Bool {
  any update in updates { is_write_at(update, spot) }
}

spec fn is_dropped(updates: [Update], name: Name) -> Bool {
  any update in updates { update == :drop(name) }
}

// Whether a spot's value after the updates doesn't depend on what it was before them.
spec fn is_replaced(updates: [Update], spot: Spot) -> Bool {
  is_written(updates, spot) or is_dropped(updates, spot.group)
}

// ## The sections

// Whether it has four sections for each group of the state that it began with.
spec fn Compaction.is_of(self, start: State) -> Bool {
  count = start.groups.size
  @sections.size == 4 * count and @finished_count <= 4 * count and every i in 0..count {
    name = start.groups.key_at(i)
    group = start.groups.value_at(i)
    @sections[i] is :whole(creation)
      and creates(creation, name)
      and @sections[count + i] is :values(cursor)
      and cursor.group == name
      and cursor.cell_count == group.histories.size
      and @sections[2 * count + i] is :whole(stand_in)
      and raises(stand_in, name, group.watermark())
      and @sections[3 * count + i] is :whole(pipelines)
      and rebuilds(pipelines, name, group.pipelines)
  }
}

// Whether the compaction has yet to reach a spot.
spec fn Compaction.is_ahead(self, start: State, spot: Spot) -> Bool {
  start.groups.position(spot.group) is some(i)
    and start.groups.size + i >= @finished_count
    and @sections.get(start.groups.size + i) is some(:values(cursor))
    and start.groups.value_at(i).histories.position(spot.cell) is some(index)
    and cursor.is_ahead(index, spot.time)
}

// Whether a state has the groups, watermarks and pipelines that the first `done` sections give.
spec fn has_sections(state: State, start: State, done: Int) -> Bool {
  count = start.groups.size
  state.groups.size == min(max(done, 1), count)
    and state.pipeline_count == pipelines_before(start, min(max(done - 3 * count, 0), count))
    and every name: Name {
      if start.groups.position(name) is some(i) and i < max(done, 1) {
        wanted = start.groups.value_at(i).pipelines
        state.groups.get(name) is some(group)
          and group.watermark()
            == (if 2 * count + i < done { wanted.watermark } else { not_started })
          and if 3 * count + i < done {
            group.pipelines.progress == wanted.progress
          } else {
            group.pipelines.progress.is_empty()
          }
      } else {
        not state.groups.has(name)
      }
    }
}

spec fn pipelines_before(state: State, position: Int) -> Int {
  state.groups.values()[..position].sum(group => group.pipeline_count())
}

spec fn creates(updates: [Update], name: Name) -> Bool {
  if name == "main" {
    updates.is_empty()
  } else {
    updates.size == 1 and updates[0] == :create(name)
  }
}

// What the proof needs to know of the list that `raise` makes.
spec fn raises(updates: [Update], name: Name, watermark: Mark) -> Bool {
  if watermark == not_started { return updates.is_empty() }
  updates.size == 3
    and updates[0] == :change(name, :register("stand-in"))
    and updates[1] is :change(target, :progress("stand-in", time))
    and target == name
    and time == watermark
    and updates[2] == :change(name, :remove("stand-in"))
}

// What the proof needs to know of the list that `rebuild` makes.
spec fn rebuilds(updates: [Update], name: Name, pipelines: Pipelines) -> Bool {
  reports = pipelines.progress.size
  updates.size >= reports
    and (every i in 0..reports {
      updates[i] == :change(name, :register(pipelines.progress.key_at(i)))
    })
    and (every i in reports..updates.size { is_report(updates[i], name, pipelines) })
    and every pipeline, passed in pipelines.progress {
      passed == not_started or any i in reports..updates.size {
        updates[i] == :change(name, :progress(pipeline, passed))
      }
    }
}

spec fn is_report(update: Update, name: Name, pipelines: Pipelines) -> Bool {
  update is :change(target, :progress(pipeline, time))
    and target == name
    and pipelines.progress.get(pipeline) == time
}

// ## The server

// A server that goes on during a compaction, with each state that it has been in since that began.
type Server { state: State, log: List<Update>, states: ProofOnly<List<State>> }
  claim @states.size == @log.size + 1 and identical(@states[@log.size], @state)
  claim every i in 0..@log.size {
    @states[i].refusal(@log[i]) is none and @states[i + 1].is_after(@states[i], @log[i])
  }

  claim every name, was in @states[0].groups {
    is_dropped(@log, name) or (@state.groups.get(name) is some(now) and now.has_cells_of(was))
  }

  claim every spot: Spot {
    is_replaced(@log, spot) or value_at(@state, spot) == value_at(@states[0], spot)
  }

fn Server.new(state: State) -> Server { Server { state, log: [], states: proof_only([state]) } }

fn Server.make(edit self, update: Update) {
  claim identical(@states[0], (old @states)[0]) and (old @log).is_prefix_of(@log)

  @state.apply(update) catch _ { return }
  @log.push(update)
  @states = proof_only(@states + [@state])
}

fn Server.serve(edit self, updates: [Update]) {
  claim identical(@states[0], (old @states)[0]) and (old @log).is_prefix_of(@log)

  for update in updates { @make(update) }
}

// ## The restart

// The five functions below do the same thing, and differ only in what's known of the updates.

fn replay_creation(edit state: State, updates: [Update], start: State, position: Size) -> Bool {
  proved require position < start.groups.size and has_sections(state, start, position)
  proved require creates(updates, start.groups.key_at(position))
  claim result and has_sections(state, start, position + 1)
  claim every spot: Spot { value_at(state, spot) == value_at(old state, spot) }

  for at, update in updates {
    invariant if at == 0 {
      identical(state, old state)
    } else {
      state.is_after(old state, updates[0])
    }

    state.apply(update) catch _ { return false }
  }

  true
}

fn replay_values(edit state: State, updates: [Update], name: Name, source: State) -> Bool {
  proved require state.groups.get(name) is some(group) and group.watermark() == not_started
  proved require every update in updates { is_held(update, name, source) }
  claim result and are_alike(state, old state)
  claim every spot: Spot {
    value_at(state, spot)
      == value_at(if is_written(updates, spot) { source } else { old state }, spot)
  }

  for at, update in updates {
    invariant are_alike(state, old state)
    invariant every spot: Spot {
      value_at(state, spot)
        == value_at(if is_written(updates[..at], spot) { source } else { old state }, spot)
    }

    state.apply(update) catch _ { return false }
  }

  true
}

// Whether nothing has changed but the pipelines and the watermark of one group.
spec fn differs_in_pipelines(state: State, before: State, name: Name) -> Bool {
  state.groups.has(name)
    and state.groups.size == before.groups.size
    and (every other: Name {
      other == name or identical(state.groups.get(other), before.groups.get(other))
    })
    and every spot: Spot { value_at(state, spot) == value_at(before, spot) }
}

fn replay_watermark(edit state: State, updates: [Update], name: Name, watermark: Mark) -> Bool {
  proved require state.groups.get(name) is some(group)
    and group.watermark() == not_started
    and group.pipeline_count() == 0
    and state.pipeline_count == 0
  proved require raises(updates, name, watermark)
  claim result and differs_in_pipelines(state, old state, name) and state.pipeline_count == 0
  claim state.groups[name].watermark() == watermark and state.groups[name].pipeline_count() == 0

  for at, update in updates {
    invariant differs_in_pipelines(state, old state, name)
    invariant state.pipeline_count == state.groups[name].pipeline_count()
    invariant state.pipeline_count == (if at == 1 or at == 2 { 1 } else { 0 })
    invariant state.groups[name].watermark() == (if at >= 2 { watermark } else { not_started })
    invariant if at == 1 or at == 2 {
      state.groups[name].pipelines.progress.get("stand-in") == state.groups[name].watermark()
    }

    state.apply(update) catch _ { return false }
  }

  true
}

fn replay_pipelines(edit state: State, updates: [Update], name: Name, source: Pipelines) -> Bool {
  proved require state.groups.get(name) is some(group)
    and group.watermark() == source.watermark
    and group.pipeline_count() == 0
    and state.pipeline_count + source.progress.size <= 10_000
  proved require rebuilds(updates, name, source)
  claim result and differs_in_pipelines(state, old state, name)
  claim has_pipelines(state.groups[name], source)
  claim state.pipeline_count == old state.pipeline_count + source.progress.size

  spec wanted = source.progress
  for at, update in updates {
    invariant differs_in_pipelines(state, old state, name)
    invariant state.pipeline_count == old state.pipeline_count + min(at, wanted.size)
    invariant state.groups[name].watermark() == source.watermark
    invariant state.groups[name].pipeline_count() == min(at, wanted.size)
    invariant every i in 0..wanted.size {
      state.groups[name].pipelines.progress.has(wanted.key_at(i)) == (i < at)
    }

    invariant every pipeline, passed in state.groups[name].pipelines.progress {
      wanted.has(pipeline) and (passed == source.watermark or wanted.get(pipeline) == passed)
    }

    invariant every i in wanted.size..at {
      updates[i] is :change(_, :progress(pipeline, time))
        and state.groups[name].pipelines.progress.get(pipeline) == time
    }

    spec before = state.groups[name]
    state.apply(update) catch _ { return false }
    spec after = state.groups[name]
    prove update is :change(_, change) and after.is_after(before, change)
    proof rebuilding_keeps_watermark(before, after, update, name, source)
  }

  true
}

proof fn rebuilding_keeps_watermark(
  before: Group,
  after: Group,
  update: Update,
  name: Name,
  source: Pipelines,
) {
  require update is :change(_, change) and after.is_after(before, change)
  require before.watermark() == source.watermark
  require (update is :change(_, :register(pipeline))
      and not before.pipelines.progress.has(pipeline))
    or (is_report(update, name, source) and every pipeline, wanted in source.progress {
      before.pipelines.progress.get(pipeline) is some(passed)
        and (passed == source.watermark or passed == wanted)
    })

  claim after.watermark() == source.watermark
}

fn replay_log(edit state: State, server: Server, spot: Spot) -> Bool {
  proved require are_alike(state, server.states[0])
  proved require is_replaced(server.log, spot)
    or value_at(state, spot) == value_at(server.states[0], spot)
  claim result and are_alike(state, server.state)
  claim value_at(state, spot) == value_at(server.state, spot)

  for at, update in server.log {
    // Each update meets the pipelines that it met the first time, so it's accepted again.
    invariant are_alike(state, server.states[at])
    invariant is_replaced(server.log[at..], spot)
      or value_at(state, spot) == value_at(server.states[at], spot)

    spec before = state

    // Without this step, the proof takes a long search.
    proof refusals_are_alike(state, server.states[at], update)
    state.apply(update) catch _ { return false }
    proof states_stay_alike(before, state, server.states[at], server.states[at + 1], update)
  }

  true
}

proof fn refusals_are_alike(a: State, b: State, update: Update) {
  require are_alike(a, b), b.refusal(update) is none
  claim a.refusal(update) is none
}

// What an update does to the groups and their pipelines doesn't depend on any value.
proof fn states_stay_alike(a: State, next_a: State, b: State, next_b: State, update: Update) {
  require are_alike(a, b), next_a.is_after(a, update), next_b.is_after(b, update)
  claim are_alike(next_a, next_b)

  if update is :change(name, change) {
    pipelines_stay_alike(
      a.groups[name],
      next_a.groups[name],
      b.groups[name],
      next_b.groups[name],
      change,
    )
  }
}

proof fn pipelines_stay_alike(a: Group, next_a: Group, b: Group, next_b: Group, change: Change) {
  require has_pipelines(a, b.pipelines), next_a.is_after(a, change), next_b.is_after(b, change)
  claim has_pipelines(next_a, next_b.pipelines)

  prove every name: Name {
    a.pipelines.progress.get(name) == b.pipelines.progress.get(name)
  }

  prove every name: Name {
    next_a.pipelines.progress.get(name) == next_b.pipelines.progress.get(name)
  }
}
