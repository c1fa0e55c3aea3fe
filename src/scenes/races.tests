// Several clients act at once, and their replies have to fit some one-at-a-time order of the model.
import concurrency_check { Call, Timing }
import tasks
import server/scenarios { power_loss, set_disk_fault }
import /src/model {
  ClockTick, closing_group_steps, closing_steps, GroupId, GroupsModel, GroupStep, Model, plain,
  reports_around, Step,
}
import ./helpers { start_on, stop_clock_before, try_line, with_server }

const timing: Timing = Timing { gaps: [0s, 0s, 1ms, 150ms] }

fn run_client(name: Str, steps: [GroupStep]) -> List<Call<GroupStep, Text>> {
  steps.map(
    step => concurrency_check.call_or_unknown(step, timing, it => try_line(name, it.line()))
  )
}

fn run_clients(scripts: [List<GroupStep>]) -> List<List<Call<GroupStep, Text>>> {
  tasks.map_index(scripts.size, i => run_client("racer {i}", scripts[i]))
}

// These two replies promise that nothing was done.
fn is_disk_failure(reply: Str) -> Bool { reply is "ERR full\n" | "ERR unavailable\n" }

fn fits(edit groups: GroupsModel, call: Call<GroupStep, Text>) -> Bool {
  if call.result is some(reply) and is_disk_failure(reply) { return true }
  groups.run(call.request) == call.result
}

fn expect_some_order(take calls: List<List<Call<GroupStep, Text>>>, clock: Int? = none) {
  empty = GroupsModel { groups: Map.of_pairs([(GroupId.main, Model { clock })]) }
  expect concurrency_check.find_violation(empty, concurrency_check.merge(calls), fits) is none
}

// One client takes the opening steps, then a client for each script runs at once, and then one
// takes the closing steps.
data Race { opening: List<GroupStep>, scripts: List<List<GroupStep>>, closing: List<GroupStep> }

// Nothing fails, so every request has to be answered.
fn Race.expect_order_on_slow_disk(self, clock: Int? = none) {
  opening = run_client("opener", @opening)
  set_disk_fault(:slow(20ms))
  racing = run_clients(@scripts)
  calls = [opening] + racing + [run_client("closer", @closing)]
  expect calls.all(
    made => made.all(call => call.result is some(reply) and not is_disk_failure(reply))
  )
  expect_some_order(calls, clock)
}

// Anything may fail during the scripts. A client then asks the questions, and what it's told has to
// outlast one more power failure.
fn Race.expect_order_whatever_fails(self, questions: [GroupStep]) {
  opening = run_client("opener", @opening)
  racing = simulate(() => run_clients(@scripts))
  told = run_client("reader", questions)
  power_loss()
  start_on("data")
  closing = run_client("closer", @closing)
  expect closing.all(call => call.result is not none)
  expect_some_order([opening] + racing + [told, closing])
}

// ## Without groups

test "overlapping requests fit some one-at-a-time order" (scripts: [[Step; 4]; 3], tick: ClockTick)
    with scenarios {
  has_option = each(false, true)
  reporters: List<List<GroupStep>> = if has_option { [plain(reports_around(tick))] } else { [] }
  race = Race {
    opening: plain([:register(0)]),
    scripts: scripts.map(script => plain(script)) + reporters,
    closing: plain(closing_steps),
  }

  with_server(() => {
    clock: Int? = if has_option { stop_clock_before(tick) } else { none }
    if has_option { start_on("data", ["--clock", "s"]) }
    race.expect_order_on_slow_disk(clock)
  })
}

test "overlapping requests fit some one-at-a-time order, whatever fails" with scenarios {
  race = Race {
    opening: plain([:register(0), :register(1), :write(0, 0, 1, 10), :progress(1, 4)]),
    scripts: [
      plain([:write(0, 0, 2, 20), :progress(0, 2), :remove(0)]),
      plain([:write(0, 0, 2, 21), :write(0, 1, 4, 40)]),
      plain([:read(2), :read(2), :read(4)]),
      plain([:pipelines, :progress(0, 1), :pipelines]),
    ],
    closing: plain(closing_steps),
  }

  with_server(() => race.expect_order_whatever_fails(plain([:watermark, :pipelines, :read(2)])))
}

// ## With groups

// A backfill, and the training job that's waiting for it.
const backfill_scripts: List<List<GroupStep>> = [
  [
    GroupStep.create(:geo),
    :inside(:geo, :register(0)),
    :inside(:geo, :write(0, 1, -4, 10)),
    :inside(:geo, :progress(0, 2)),
  ],
  [GroupStep.join(-4, :main, :geo, none), :groups, :join(-4, :main, :geo, none)],
]

test "overlapping requests fit some one-at-a-time order across groups" (
  scripts: [[GroupStep; 4]; 2],
) with scenarios {
  race = Race {
    opening: model.opening_group_steps,
    scripts: scripts.map(script => copy script[..]) + backfill_scripts,
    closing: closing_group_steps(),
  }

  with_server(() => race.expect_order_on_slow_disk())
}

test "a backfill and its readers fit some one-at-a-time order, whatever fails" with scenarios {
  rival: List<GroupStep> = [:inside(:geo, :write(0, 1, -4, 11)), :create(:geo), :groups]
  race = Race {
    opening: model.opening_group_steps,
    scripts: backfill_scripts + [rival],
    closing: closing_group_steps(),
  }

  with_server(() => race.expect_order_whatever_fails([:groups, :join(-4, :geo, :main, none)]))
}

// A first load of Geo, which hasn't reported any progress.
const botched_steps: List<GroupStep> = [
  GroupStep.create(:geo),
  :inside(:geo, :register(0)),
  :inside(:geo, :write(0, 1, -4, 10)),
]

// An operator starts it again, while its pipeline is still running and a training job is waiting.
const reload_scripts: List<List<GroupStep>> = [
  [GroupStep.drop(:geo), :create(:geo), :inside(:geo, :write(0, 0, -4, 11))],
  [GroupStep.inside(:geo, :write(1, 1, -4, 12)), :inside(:geo, :progress(0, 2))],
  [GroupStep.join(-4, :main, :geo, none), :groups, :join(-4, :main, :geo, none)],
]

test "a drop and a report that would seal its group fit some one-at-a-time order" (
  script: [GroupStep; 3],
) with scenarios {
  race = Race {
    opening: model.opening_group_steps + botched_steps,
    scripts: [copy script[..]] + reload_scripts,
    closing: closing_group_steps(),
  }

  with_server(() => race.expect_order_on_slow_disk())
}

test "dropping and reloading a group fits some one-at-a-time order, whatever fails" with scenarios {
  race = Race {
    opening: model.opening_group_steps + botched_steps,
    scripts: reload_scripts,
    closing: closing_group_steps(),
  }

  with_server(() => race.expect_order_whatever_fails([:groups, :inside(:geo, :pipelines)]))
}
