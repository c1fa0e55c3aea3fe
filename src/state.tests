test "at the limit, only a pipeline that's already there can register" {
  var state = State.new()
  for i in 0..max_pipelines { state.apply(:register("p{i}")) }
  expect state.apply(:register("another")) fails :too_many_pipelines
  state.apply(:register("p0"))

  state.apply(:remove("p0"))
  state.apply(:register("another"))
}
