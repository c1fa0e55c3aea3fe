import ./terms { Version }

// Some cells, each with a history of this length and values of this size.
data Load { cell_count: CellCount, length: Length, value_size: ValueSize }
type CellCount = Size where it <= 3_000
type Length = Size where 1 <= it <= 10_000
type ValueSize = Size where it <= 1_000

fn group_of(load: Load) -> Group {
  var group = Group.new()
  for i in 0..min(load.cell_count * load.length, 10_000) {
    cell = Cell { entity: "e{i / load.length}", feature: "f" }
    group.apply(:write(cell, Version { time: i, value: "v".repeat(load.value_size) }))
  }

  group
}

test "a group of any shape is freed in small parts, which add up to about its size" (load: Load) {
  group = group_of(load)
  whole = size_of(group)
  var trash = DroppedGroups.new(), left = whole
  id = trash.add(group)
  loop {
    expect left - size_of(trash) < 1 << 20
    left = size_of(trash)
    if not trash.holds(id) { break }
    trash.free_part()
  }

  expect trash.is_empty() and (trash.read_meter() - whole).abs() < 1_000 + whole / 4
}

const large = Load { cell_count: 100, length: 100, value_size: 1_000 }
const small = Load { cell_count: 10, length: 100, value_size: 1_000 }

test "a small group doesn't wait for a large one, whichever comes first" {
  loads = each([large, small], [small, large])
  var trash = DroppedGroups.new()
  ids = loads.map(load => trash.add(group_of(load)))
  for _ in 0..10 { trash.free_part() }
  for i, load in loads { expect trash.holds(ids[i]) == (load == large) }
}

test "the meter leaves out a group that was dropped before it started" {
  var trash = DroppedGroups.new()
  _ = trash.add(group_of(large))
  trash.start_meter()
  _ = trash.add(group_of(small))
  while not trash.is_empty() { trash.free_part() }
  expect 1_000_000 < trash.read_meter() < 1_200_000
}
