import runtime

test "a change needs its group, and creating that again keeps it" {
  var state = State.new()
  expect state.apply(:change("risk", :register("p"))) fails :unknown_group
  state.apply(:create("risk"))
  state.apply(:change("risk", :register("p")))
  state.apply(:create("risk"))
  state.apply(:change("risk", :progress("p", 5)))
  expect state.apply(:change("main", :progress("p", 5))) fails :unknown_pipeline
}

test "a group can be backfilled below another's watermark" {
  var state = State.new()
  cell = Cell { entity: "ann", feature: "score" }
  version = Version { time: 90, value: "0.2" }
  state.apply(:change("main", :register("p")))
  state.apply(:change("main", :progress("p", 150)))
  state.apply(:create("risk"))
  state.apply(:change("risk", :register("p")))
  state.apply(:change("risk", :write(cell, version)))
  expect state.read("risk", cell, 100) fails :early(_)

  state.apply(:change("risk", :progress("p", 100)))
  expect state.read("risk", cell, 100) == version
  expect state.read("main", cell, 100) is none
}

test "there may be 1,000 groups, counting main" {
  var state = State.new()
  for i in 1..1_000 { state.apply(:create("g{i}")) }
  expect state.apply(:create("another")) fails :too_many_groups
  state.apply(:create("g1"))
  state.apply(:create("main"))
}

test "at the limit, only a pipeline that's already there can register" {
  var state = State.new()
  for i in 0..max_pipelines { state.apply(:change("main", :register("p{i}"))) }
  expect state.apply(:change("main", :register("another"))) fails :too_many_pipelines
  state.apply(:change("main", :register("p0")))

  state.apply(:change("main", :remove("p0")))
  state.apply(:change("main", :register("another")))
}

test "the groups share the limit of 10,000 pipelines" {
  var state = State.new()
  state.apply(:create("risk"))
  state.apply(:change("risk", :register("q")))
  for i in 1..10_000 { state.apply(:change("main", :register("p{i}"))) }
  expect state.apply(:change("main", :register("q"))) fails :too_many_pipelines
  expect state.apply(:change("risk", :register("p1"))) fails :too_many_pipelines
  state.apply(:change("risk", :register("q")))

  state.apply(:change("main", :remove("p1")))
  state.apply(:change("risk", :register("p1")))
}

test "a dropped group is gone, and a new one of its name is empty" {
  var state = State.new()
  cell = Cell { entity: "ann", feature: "left" }
  for name in ["churn", "risk"] {
    state.apply(:create(name))
    state.apply(:change(name, :register("p")))
    state.apply(:change(name, :write(cell, Version { time: 90, value: "yes" })))
  }

  risk = state.groups["risk"]
  state.apply(:drop("churn"))
  expect state.groups.keys() == ["main", "risk"] and state.groups["risk"] == risk
  expect state.apply(:drop("churn")) fails :unknown_group
  expect state.apply(:change("churn", :register("p"))) fails :unknown_group

  state.apply(:create("churn"))
  expect state.groups["churn"] == Group.new()
}

test "a drop frees the places of the group and its pipelines" {
  var state = State.new()
  for i in 1..1_000 { state.apply(:create("g{i}")) }
  for i in 0..10_000 {
    state.apply(:change(if i < 2 { "g1" } else { "g2" }, :register("p{i}")))
  }

  state.apply(:drop("g1"))
  state.apply(:create("another"))
  expect state.apply(:create("g1")) fails :too_many_groups
  for pipeline in ["p", "q"] { state.apply(:change("main", :register(pipeline))) }
  expect state.apply(:change("main", :register("r"))) fails :too_many_pipelines
}

test "main can't be dropped, and nor can a group once its watermark has moved" {
  var state = State.new()
  expect state.apply(:drop("main")) fails :cannot_drop

  state.apply(:create("risk"))
  earliest = -Int.max_value()
  for change in [Change.register("p"), :register("q"), :progress("p", earliest)] {
    state.apply(:change("risk", change))
  }

  expect state.refusal(:drop("risk")) is none  // q still holds the watermark back.
  for pipeline in ["q", "p"] {
    state.apply(:change("risk", :remove(pipeline)))
    expect state.apply(:drop("risk")) fails :cannot_drop
  }
}

// ## The work that an update takes, which a start repeats for each one in the log

fn steps_to_apply(edit state: State, updates: [Update]) -> Int {
  before = runtime.read(:test_steps) else panic("this is a test")
  for update in updates {
    _ = state.apply(update) catch _ { none }
  }

  (runtime.read(:test_steps) else panic("this is a test")) - before
}

fn write_at(time: Time) -> Update {
  :change(
    "main",
    :write(Cell { entity: "e{time % 100}", feature: "f" }, Version { time, value: "" }),
  )
}

test "with 10,000 pipelines, a round of reports takes about as long as that many writes" {
  var state = State.new()
  for i in 0..10_000 { state.apply(:change("main", :register("p{i}"))) }
  writing = steps_to_apply(edit state, List.filled_by(1_000, i => write_at(i)))
  reports = List.filled_by(1_000, i => Update.change("main", :progress("p{i}", 1)))
  expect steps_to_apply(edit state, reports) < 2 * writing
}

type Kind = register | progress | remove | write | create | drop
type Crowd = Size where 3_000 <= it <= 4_000
type Position = Size where it < 4_000

test "no update has to go through all the pipelines, values or groups" (
  crowd: Crowd,
  is_spread_out: Bool,
  drawn: [(Kind, Position, Position); 100],
) {
  var state = State.new()
  for i in 0..crowd {
    state.apply(:change("main", :register("p{i}")))
    state.apply(write_at(crowd + i))
    state.apply(:create("g{i / 8}"))
  }

  for i in 0..if is_spread_out { crowd } else { 0 } {
    state.apply(:change("main", :progress("p{i}", i)))
  }

  // The slowest pipeline is the one whose change moves the watermark.
  var steps = 0
  for slowest, (kind, position, time) in drawn {
    pipeline: Name = "p{if position % 2 == 0 { slowest } else { position }}"
    update: Update = match kind {
      :register => :change("main", :register(pipeline))
      :progress => :change("main", :progress(pipeline, time))
      :remove => :change("main", :remove(pipeline))
      :write => write_at(crowd + time)
      :create => :create("g{position / 4}")
      :drop => :drop("g{position / 4}")
    }

    steps += steps_to_apply(edit state, [update])
  }

  expect steps < drawn.size * crowd
}
