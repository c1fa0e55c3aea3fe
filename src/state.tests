test "a change needs its group, and creating that again keeps it" {
  var state = State.new()
  expect state.apply(:change("risk", :register("p"))) fails :unknown_group
  state.apply(:create("risk"))
  state.apply(:change("risk", :register("p")))
  state.apply(:create("risk"))
  state.apply(:change("risk", :progress("p", 5)))
  expect state.apply(:change("main", :progress("p", 5))) fails :unknown_pipeline
}

test "a group can be backfilled below another's watermark" {
  var state = State.new()
  cell = Cell { entity: "ann", feature: "score" }
  version = Version { time: 90, value: "0.2" }
  state.apply(:change("main", :register("p")))
  state.apply(:change("main", :progress("p", 150)))
  state.apply(:create("risk"))
  state.apply(:change("risk", :register("p")))
  state.apply(:change("risk", :write(cell, version)))
  expect state.read("risk", cell, 100) fails :early(_)

  state.apply(:change("risk", :progress("p", 100)))
  expect state.read("risk", cell, 100) == version
  expect state.read("main", cell, 100) is none
}

test "there may be 1,000 groups, counting main" {
  var state = State.new()
  for i in 1..1_000 { state.apply(:create("g{i}")) }
  expect state.apply(:create("another")) fails :too_many_groups
  state.apply(:create("g1"))
  state.apply(:create("main"))
}

test "at the limit, only a pipeline that's already there can register" {
  var state = State.new()
  for i in 0..max_pipelines { state.apply(:change("main", :register("p{i}"))) }
  expect state.apply(:change("main", :register("another"))) fails :too_many_pipelines
  state.apply(:change("main", :register("p0")))

  state.apply(:change("main", :remove("p0")))
  state.apply(:change("main", :register("another")))
}

test "the groups share the limit of 10,000 pipelines" {
  var state = State.new()
  state.apply(:create("risk"))
  state.apply(:change("risk", :register("q")))
  for i in 1..10_000 { state.apply(:change("main", :register("p{i}"))) }
  expect state.apply(:change("main", :register("q"))) fails :too_many_pipelines
  expect state.apply(:change("risk", :register("p1"))) fails :too_many_pipelines
  state.apply(:change("risk", :register("q")))

  state.apply(:change("main", :remove("p1")))
  state.apply(:change("risk", :register("p1")))
}
