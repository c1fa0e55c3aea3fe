import ./model { GroupStep, Id, Step }
import ./protocol
import ./terms { Cell, Value, Version }

// Leaves out the steps that change nothing.
fn updates_in(steps: [GroupStep]) -> List<Update> {
  steps.filter_map(step => {
    request = protocol.parse(step.line().trim_suffix("\n")) else panic("a bad step")
    if request is :update(update) { update } else { none }
  })
}

// Applies updates, and returns the ones that were accepted, as the log has them.
fn run_updates(edit state: State, updates: [Update]) -> List<Update> {
  var accepted = List<Update>()
  for update in updates {
    state.apply(update) catch _ { continue }
    accepted.push(update)
  }

  accepted
}

// Compacts a state while it takes the next list of updates before each part, and replays the
// result.
fn expect_rebuilt(take state: State, during: [List<Update>]) {
  var listed = List<Update>(), logged = List<Update>()
  var compaction = Compaction.begin(state), round = 0
  loop {
    if during.get(round) is some(updates) { logged.append(run_updates(edit state, updates)) }
    listed.append(compaction.next_part(state, 2) else break)
    round += 1
  }

  var rebuilt = State.new()
  for update in listed + logged { rebuilt.apply(update) }
  expect rebuilt.groups.keys() == state.groups.keys()
  for name, group in state.groups {
    expect rebuilt.groups[name].pipelines.watermark == group.pipelines.watermark
    expect rebuilt.groups[name].pipelines.progress == group.pipelines.progress
    expect every_answer(rebuilt.groups[name]) == every_answer(group)
  }
}

test "a compaction and the changes made during it rebuild the state" (
  before: List<Step>,
  during: List<List<Step>>,
) {
  var state = State.new()
  _ = run_updates(edit state, updates_in(model.plain([Step.register(0)] + before)))
  expect_rebuilt(state, during.map(steps => updates_in(model.plain(steps))))
}

test "a compaction rebuilds several groups, which may be created or dropped during it" (
  before: List<GroupStep>,
  during: [[GroupStep; 3]; 12],
) {
  var state = State.new()
  _ = run_updates(edit state, updates_in(model.opening_group_steps + before))
  expect_rebuilt(state, during.map(steps => updates_in(steps)))
}

// Creates a group, and gives it a pipeline and two values in each of some cells.
fn load(name: Name, cell_count: Size, label: Name) -> List<Update> {
  var updates: List<Update> = [:create(name), :change(name, :register(label))]
  for i in 0..2 * cell_count {
    cell = Cell { entity: "{label}{i / 2}", feature: "f" }
    updates.push(:change(name, :write(cell, Version { time: i % 2, value: "{i}" })))
  }

  updates
}

test "a group may be dropped before any part, and be loaded again with fewer or more cells" {
  (parts_before, new_cell_count) = (each(0..20), each(none, 0, 2, 3, 4))
  var state = State.new()
  for name in ["main", "churn", "risk"] { _ = run_updates(edit state, load(name, 3, "old")) }

  var updates: List<Update> = [:drop("churn")]
  if new_cell_count is some(count) { updates.append(load("churn", count, "new")) }
  expect_rebuilt(state, List.filled(parts_before, List<Update>()) + [updates])
}

test "a group with no pipelines keeps its watermark, when another has all 10,000" {
  (emptied, crowded) = each(("main", "risk"), ("risk", "main"))
  var state = State.new()
  state.apply(:create("risk"))
  state.apply(:create("empty"))
  for change in [Change.register("p"), :progress("p", 5), :remove("p")] {
    state.apply(:change(emptied, change))
  }

  for i in 0..10_000 { state.apply(:change(crowded, :register("p{i}"))) }
  expect_rebuilt(state, [])
}

type PartSize = Size where 1 <= it <= 4

test "a compaction lists the last write at each time once, whatever its time and value" (
  writes: List<(Id, Version)>,
  max_writes: PartSize,
) {
  var state = State.new(), expected = Map<(Cell, Time), Value>()
  for (entity, version) in writes {
    cell = Cell { entity: "e{entity}", feature: "f" }
    state.apply(:change("main", :write(cell, version)))
    expected[(cell, version.time)] = version.value
  }

  var compaction = Compaction.begin(state), listed = Map<(Cell, Time), Value>()
  loop {
    part = compaction.next_part(state, max_writes) else break
    expect part.size <= max_writes
    for update in part {
      :change("main", :write(cell, version)) = update else panic("there are no pipelines to list")
      expect listed.put((cell, version.time), version.value) is none
    }
  }

  expect listed == expected
}

fn every_answer(group: Group) -> Map<(Cell, Int), Version?> {
  var answers = Map<(Cell, Int), Version?>()
  for cell, history in group.histories {
    for tick in -4..=7 { answers[(cell, tick)] = history.as_of(model.time_of(tick)) }
  }

  answers
}
