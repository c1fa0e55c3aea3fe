import ./model { Step }
import ./protocol
import ./terms { Cell, Version }

// Applies the steps that are changes, and returns the ones that were accepted, as the log has them.
fn run_steps(edit state: State, steps: [Step]) -> List<Change> {
  var accepted = List<Change>()
  for step in steps {
    :change(change) =
      (protocol.parse(step.line().trim_end()) else panic("a bad step")) else continue
    state.apply(change) catch _ { continue }
    accepted.push(change)
  }

  accepted
}

test "a compaction and the changes made during it rebuild the state" (
  before: List<Step>,
  during: List<List<Step>>,
) {
  var state = State.new(), listed = List<Change>(), logged = List<Change>()
  _ = run_steps(edit state, [Step.register(0)] + before)

  var compaction = Compaction.begin(state), round = 0
  loop {
    if during.get(round) is some(steps) { logged.append(run_steps(edit state, steps)) }
    part = compaction.next_part(state, 2)
    if part.is_empty() { break }
    listed.append(part)
    round += 1
  }

  var rebuilt = State.new()
  for change in listed + logged { rebuilt.apply(change) }
  expect rebuilt.pipelines.watermark == state.pipelines.watermark
  expect rebuilt.pipelines.progress == state.pipelines.progress
  expect every_answer(rebuilt) == every_answer(state)
}

fn every_answer(state: State) -> Map<(Cell, Int), Version?> {
  var answers = Map<(Cell, Int), Version?>()
  for cell, history in state.histories {
    for time in -1..=6 { answers[(cell, time)] = history.as_of(time) }
  }

  answers
}
