// The proof that a restart from a compacted log loses nothing. Only the prover uses this code.
part of compaction

// The harm that a compaction must never do. Clients ask for one list of changes in `meanwhile`
// before each part, and then for those in `afterward`. A restart replays the parts, and the changes
// that were logged since the compaction began. It has to accept them all, and end with the same
// pipelines, the same watermark, and the same value for any cell and time.
pub fn is_restart_lossless(
  start: Group,
  max_writes: Size,
  meanwhile: [List<Change>],
  afterward: [Change],
  cell: Cell,
  time: Time,
) -> ProofOnly<Bool> {
  require max_writes > 0
  claim result

  var server = Server.new(start), compaction = Compaction.begin(start), restarted = Group.new()
  var round = 0
  loop {
    invariant identical(server.states[0], start)
    invariant compaction.cell_count == start.histories.size
    invariant (is_unstarted(restarted) and rebuilds(compaction.pipeline_changes, start.pipelines))
      or (compaction.pipeline_changes.is_empty()
        and compaction.cell_index == compaction.cell_count
        and has_pipelines(restarted, start.pipelines))
    invariant is_written(server.log, cell, time)
      or restarted.written_at(cell, time) == start.written_at(cell, time)
      or (restarted.written_at(cell, time) is none and any index in 0..start.histories.size {
        start.histories.key_at(index) == cell and compaction.is_ahead(index, time)
      })

    if meanwhile.get(round) is some(changes) { server.serve(changes) }
    part = compaction.next_part(server.state, max_writes)
    is_accepted = match part.first() {
      some(:write(_, _)) => replay_values(edit restarted, part, server.state)
      some(_) => replay_pipelines(edit restarted, part, start)
      none => true
    }

    if not is_accepted { return proof_only(false) }
    if part.is_empty() { break }
    round += 1
  }

  server.serve(afterward)
  if not replay_log(edit restarted, server, cell, time) { return proof_only(false) }
  proof_only(
    has_pipelines(restarted, server.state.pipelines)
      and restarted.written_at(cell, time) == server.state.written_at(cell, time)
  )
}

spec fn has_pipelines(state: Group, pipelines: Pipelines) -> Bool {
  state.pipelines.watermark == pipelines.watermark
    and state.pipelines.progress == pipelines.progress
}

spec fn is_unstarted(state: Group) -> Bool {
  state.pipelines.watermark == not_started and state.pipelines.progress.is_empty()
}

spec fn is_written(changes: [Change], cell: Cell, time: Time) -> Bool {
  any change in changes { writes_to(change, cell, time) }
}

// A server that goes on during a compaction, with each state that it has been in since that began.
type Server { state: Group, log: List<Change>, states: ProofOnly<List<Group>> }
  claim @states.size == @log.size + 1 and identical(@states[@log.size], @state)
  claim every i in 0..@log.size {
    @states[i].refusal(@log[i]) is none and @states[i + 1].is_after(@states[i], @log[i])
  }

  claim @state.has_cells_of(@states[0])
  claim every cell: Cell, time: Time {
    is_written(@log, cell, time)
      or @state.written_at(cell, time) == @states[0].written_at(cell, time)
  }

fn Server.new(state: Group) -> Server { Server { state, log: [], states: proof_only([state]) } }

fn Server.make(edit self, change: Change) {
  claim identical(@states[0], (old @states)[0]) and (old @log).is_prefix_of(@log)

  @state.apply(change) catch _ { return }
  @log.push(change)
  @states = proof_only(@states + [@state])
}

fn Server.serve(edit self, changes: [Change]) {
  claim identical(@states[0], (old @states)[0]) and (old @log).is_prefix_of(@log)

  for change in changes { @make(change) }
}

// The three functions below do the same thing, and differ only in what's known of the changes.

fn replay_values(edit state: Group, changes: [Change], source: Group) -> Bool {
  proved require is_unstarted(state) and every change in changes { is_held(change, source) }
  claim result and is_unstarted(state)
  claim every cell: Cell, time: Time {
    state.written_at(cell, time)
      == if is_written(changes, cell, time) {
        source.written_at(cell, time)
      } else {
        (old state).written_at(cell, time)
      }
  }

  for at, change in changes {
    invariant is_unstarted(state)
    invariant every cell: Cell, time: Time {
      state.written_at(cell, time)
        == if is_written(changes[..at], cell, time) {
          source.written_at(cell, time)
        } else {
          (old state).written_at(cell, time)
        }
    }

    state.apply(change) catch _ { return false }
  }

  true
}

fn replay_pipelines(edit state: Group, changes: [Change], source: Group) -> Bool {
  proved require is_unstarted(state) and rebuilds(changes, source.pipelines)
  claim result and has_pipelines(state, source.pipelines)
  claim every cell: Cell, time: Time {
    state.written_at(cell, time) == (old state).written_at(cell, time)
  }

  spec wanted = source.pipelines.progress
  spec watermark = source.pipelines.watermark
  spec first = stand_in_size(source.pipelines)
  for at, change in changes {
    invariant every cell: Cell, time: Time {
      state.written_at(cell, time) == (old state).written_at(cell, time)
    }

    invariant if at < first {
      state.pipelines.progress.size == min(at, 1)
        and state.pipelines.watermark == (if at == 2 { watermark } else { not_started })
        and (at == 0 or state.pipelines.progress.get("stand-in") == state.pipelines.watermark)
    }

    invariant if at >= first {
      state.pipelines.watermark == watermark
        and state.pipelines.progress.size == min(at - first, wanted.size)
    }

    invariant if at >= first {
      every i in 0..wanted.size {
        state.pipelines.progress.has(wanted.key_at(i)) == (first + i < at)
      }
    }

    invariant if at >= first {
      every name, passed in state.pipelines.progress {
        wanted.has(name) and (passed == watermark or wanted.get(name) == passed)
      }
    }

    invariant every i in first + wanted.size..at {
      changes[i] is :progress(name, time) and state.pipelines.progress.get(name) == time
    }

    state.apply(change) catch _ { return false }
  }

  true
}

fn replay_log(edit state: Group, server: Server, cell: Cell, time: Time) -> Bool {
  proved require has_pipelines(state, server.states[0].pipelines)
  proved require is_written(server.log, cell, time)
    or state.written_at(cell, time) == server.states[0].written_at(cell, time)
  claim result and has_pipelines(state, server.state.pipelines)
  claim state.written_at(cell, time) == server.state.written_at(cell, time)

  for at, change in server.log {
    // Each change meets the pipelines that it met the first time, so it's accepted again.
    invariant has_pipelines(state, server.states[at].pipelines)
    invariant is_written(server.log[at..], cell, time)
      or state.written_at(cell, time) == server.states[at].written_at(cell, time)

    spec before = state
    state.apply(change) catch _ { return false }
    proof pipelines_stay_alike(before, state, server.states[at], server.states[at + 1], change)
  }

  true
}

// What a change does to the pipelines depends on nothing but the pipelines.
proof fn pipelines_stay_alike(a: Group, next_a: Group, b: Group, next_b: Group, change: Change) {
  require has_pipelines(a, b.pipelines), next_a.is_after(a, change), next_b.is_after(b, change)
  claim has_pipelines(next_a, next_b.pipelines)

  prove every name: Name {
    a.pipelines.progress.get(name) == b.pipelines.progress.get(name)
  }

  prove every name: Name {
    next_a.pipelines.progress.get(name) == next_b.pipelines.progress.get(name)
  }
}

spec fn stand_in_size(pipelines: Pipelines) -> Int {
  if pipelines.watermark == not_started { 0 } else { 3 }
}

// What the proof needs to know of the list that `rebuild` makes.
spec fn rebuilds(changes: [Change], pipelines: Pipelines) -> Bool {
  first = stand_in_size(pipelines)
  reports = first + pipelines.progress.size
  changes.size >= reports
    and (first == 0
      or (changes[0] == :register("stand-in")
        and changes[1] is :progress("stand-in", time)
        and time == pipelines.watermark
        and changes[2] == :remove("stand-in")))
    and (every i in first..reports {
      changes[i] == :register(pipelines.progress.key_at(i - first))
    })
    and (every i in reports..changes.size {
      changes[i] is :progress(name, time) and pipelines.progress.get(name) == time
    })
    and every name, passed in pipelines.progress {
      passed == not_started
        or any i in reports..changes.size { changes[i] == :progress(name, passed) }
    }
}
