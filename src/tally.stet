// Counts how many pipelines are at each mark, so that the slowest is found without a search of all.
must only panic explicitly

import sorted { SortedMap }
import ./terms { Mark }

pub type Tally { counts: SortedMap<Mark, Size> }
  claim @counts.is_valid() and every mark: Mark { @counts.get(mark) != 0 }

pub spec fn Tally.count_at(self, mark: Mark) -> Int { @counts.get(mark) else 0 }

pub fn Tally.new() -> Tally {
  claim every mark: Mark { result.count_at(mark) == 0 }

  Tally { counts: SortedMap.new() }
}

pub fn Tally.add(edit self, mark: Mark) {
  claim every it: Mark { @count_at(it) == (old self).count_at(it) + Int(it == mark) }

  edit count = @counts.get_or_insert(mark, 0)
  count = Size.of(count + 1) else panic("there are at most 10,000 pipelines")
}

pub fn Tally.remove(edit self, mark: Mark) {
  claim every it: Mark { @count_at(it) == (old self).count_at(it) - Int(it == mark) }

  edit count = @counts.get(mark) else panic("only a mark that was added is removed")
  if count > 1 { count -= 1 } else { _ = @counts.remove(mark) }
}

pub fn Tally.earliest(self) -> Mark? {
  claim if result is some(mark) { @count_at(mark) > 0 }
  claim every it: Mark { @count_at(it) == 0 or (result is some(mark) and mark <= it) }

  @counts.first()?.key
}
