// One client takes generated steps, and has to get the replies that src/model.tests gives.
import runtime
import server/scenarios { checkpoint, close, count_files_containing, set_disk_fault, wait }
import /src/model {
  ClockTick, closing_group_steps, closing_steps, GroupsModel, GroupStep, Model, reports_around,
  Step,
}
import ./helpers {
  ask, compact, Ending, restart, send, start_on, stop, stop_clock_before, try_line, with_server,
}

// ## Without groups

test "one client gets the model's replies, before and after a restart" (
  before: List<Step>,
  ending: Ending,
  after: List<Step>,
) with scenarios {
  with_server(() => {
    var model = Model {}
    expect_models_replies(edit model, [Step.register(0)] + before)
    restart(ending)
    expect_models_replies(edit model, after + closing_steps)
  })
}

test "one client gets the model's replies, before and after a compaction" (
  before: List<Step>,
  after: List<Step>,
) with scenarios {
  with_server(() => {
    var model = Model {}
    _ = ask("REGISTER departed\nREMOVE departed")
    expect_models_replies(edit model, [Step.register(0)] + before)
    compact()
    expect count_files_containing("departed") == 0
    close("client")  // It has been idle for too long.
    expect_models_replies(edit model, after + [Step.pipelines])
    restart(:power_failure)
    expect_models_replies(edit model, closing_steps)
  })
}

// The clock jumps either way, the server may restart, and then a client takes some steps.
data Round { clock: ClockTick, ending: Ending?, gives_option: Bool, steps: [Step; 4] }

test "one client gets the model's replies as the clock jumps, and --clock comes and goes" (
  rounds: [Round; 4],
) with scenarios {
  with_server(() => {
    var model = Model {}, has_option = true
    start_on("data", ["--clock", "s"])
    expect_models_replies(edit model, [Step.register(0)])
    for round in rounds {
      now = stop_clock_before(round.clock)
      if round.ending is some(ending) {
        has_option = round.gives_option
        restart(ending, if has_option { ["--clock", "s"] } else { [] })
      }

      model.clock = if has_option { now } else { none }
      expect_models_replies(edit model, round.steps)
      expect_models_replies(edit model, reports_around(round.clock))
    }

    restart(:power_failure)
    model.clock = none
    expect_models_replies(edit model, closing_steps)
  })
}

fn expect_models_replies(edit model: Model, steps: [Step]) {
  var expected = ""
  for step in steps { expected.add(model.run(step)) }
  expect send("client", steps.map(step => step.line()).join("")) == expected
}

// ## With groups

// An unknown group or a refused drop closes the connection, so these go one at a time.
fn expect_group_replies(edit groups: GroupsModel, steps: [GroupStep]) {
  for step in steps { expect try_line("client", step.line()) == groups.run(step) }
}

test "groups get the model's replies, across a compaction and a restart" (
  before: [GroupStep; 20],
  is_compacted: Bool,
  ending: Ending,
  after: [GroupStep; 10],
) with scenarios {
  with_server(() => {
    var groups = GroupsModel {}
    _ = ask("REGISTER departed\nREMOVE departed")
    expect_group_replies(edit groups, model.opening_group_steps + before + [:groups])
    if is_compacted {
      compact()
      expect count_files_containing("departed") == 0
    }

    restart(ending)
    expect_group_replies(edit groups, after + closing_group_steps())
  })
}

test "groups get the model's replies after a start that's short of memory packs its data" (
  before: [GroupStep; 20],
  ending: Ending,
  has_disk_room: Bool,
) with scenarios {
  with_server(() => {
    var groups = GroupsModel {}
    expect_group_replies(edit groups, model.opening_group_steps + before + [:groups])
    stop(ending)
    close("client")
    since = checkpoint()
    runtime.simulate_memory_shortage(true)
    if not has_disk_room { set_disk_fault(:full) }
    start_on("data")
    expect since.was_logged("being packed")
    expect since.was_logged("couldn't be packed") != has_disk_room

    runtime.simulate_memory_shortage(false)
    set_disk_fault(:ok)
    wait(1m)
    expect_group_replies(edit groups, closing_group_steps())
  })
}
