import ./model { Id, Step }
import ./protocol
import ./terms { Cell, Value, Version }

// Applies the steps that are changes, and returns the ones that were accepted, as the log has them.
fn run_steps(edit state: Group, steps: [Step]) -> List<Change> {
  var accepted = List<Change>()
  for step in steps {
    :change(change) =
      (protocol.parse(step.line().trim_suffix("\n")) else panic("a bad step")) else continue
    state.apply(change) catch _ { continue }
    accepted.push(change)
  }

  accepted
}

test "a compaction and the changes made during it rebuild the state" (
  before: List<Step>,
  during: List<List<Step>>,
) {
  var state = Group.new(), listed = List<Change>(), logged = List<Change>()
  _ = run_steps(edit state, [Step.register(0)] + before)

  var compaction = Compaction.begin(state), round = 0
  loop {
    if during.get(round) is some(steps) { logged.append(run_steps(edit state, steps)) }
    part = compaction.next_part(state, 2)
    if part.is_empty() { break }
    listed.append(part)
    round += 1
  }

  var rebuilt = Group.new()
  for change in listed + logged { rebuilt.apply(change) }
  expect rebuilt.pipelines.watermark == state.pipelines.watermark
  expect rebuilt.pipelines.progress == state.pipelines.progress
  expect every_answer(rebuilt) == every_answer(state)
}

type PartSize = Size where 1 <= it <= 4

test "a compaction lists the last write at each time once, whatever its time and value" (
  writes: List<(Id, Version)>,
  max_writes: PartSize,
) {
  var state = Group.new(), expected = Map<(Cell, Time), Value>()
  for (entity, version) in writes {
    cell = Cell { entity: "e{entity}", feature: "f" }
    state.apply(:write(cell, version))
    expected[(cell, version.time)] = version.value
  }

  var compaction = Compaction.begin(state), listed = Map<(Cell, Time), Value>()
  loop {
    part = compaction.next_part(state, max_writes)
    if part.is_empty() { break }
    expect part.size <= max_writes
    for change in part {
      :write(cell, version) = change else panic("there are no pipelines to list")
      expect listed.put((cell, version.time), version.value) is none
    }
  }

  expect listed == expected
}

fn every_answer(state: Group) -> Map<(Cell, Int), Version?> {
  var answers = Map<(Cell, Int), Version?>()
  for cell, history in state.histories {
    for tick in -4..=7 { answers[(cell, tick)] = history.as_of(model.time_of(tick)) }
  }

  answers
}
