test "at the limit, only a pipeline that's already there can register" {
  var group = Group.new()
  for i in 0..max_pipelines { group.apply(:register("p{i}")) }
  expect group.apply(:register("another")) fails :too_many_pipelines
  group.apply(:register("p0"))

  group.apply(:remove("p0"))
  group.apply(:register("another"))
}
