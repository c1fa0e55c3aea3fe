// The registered pipelines, and the watermark that follows from their progress.
must only panic explicitly

import ./tally { Tally }
import ./terms { Mark, Name, not_started, Time }

pub type Pipelines {
  pub readonly progress: Map<Name, Mark> = Map(),
  pub readonly watermark: Mark = not_started,
  tally: Tally = Tally.new(),
}
  claim is_tally_of(@tally, @progress)

  // The watermark is the earliest time that every registered pipeline has passed.
  claim every _, passed in @progress { @watermark <= passed }
  claim @progress.is_empty() or any _, passed in @progress { passed == @watermark }

  // The watermark never moves backward.
  claim every method { @watermark >= old @watermark }

spec fn is_tally_of(tally: Tally, progress: Map<Name, Mark>) -> Bool {
  every mark: Mark {
    tally.count_at(mark) == progress.values().count(passed => passed == mark)
  }
}

pub fn Pipelines.new() -> Pipelines { Pipelines {} }

// A new pipeline starts at the watermark, since it can't write anything earlier.
pub fn Pipelines.register(edit self, name: Name) {
  claim @watermark == old @watermark
  claim @progress.get(name) == ((old @progress).get(name) else @watermark)
  claim every other: Name {
    other == name or @progress.get(other) == (old @progress).get(other)
  }

  if @progress.has(name) { return }
  @progress[name] = @watermark
  @tally.add(@watermark)
}

pub fn Pipelines.report(edit self, name: Name, time: Time) {
  require @progress.has(name)
  claim @progress.get(name) == max((old @progress)[name], time)
  claim every other: Name {
    other == name or @progress.get(other) == (old @progress).get(other)
  }

  edit passed = @progress[name]
  if time <= passed { return }
  @tally.remove(passed)
  @tally.add(time)
  passed = time
  @watermark = earliest(@tally, proof_only(@progress)) else panic("this pipeline is registered")
}

pub fn Pipelines.remove(edit self, name: Name) {
  claim not @progress.has(name)
  claim every other: Name {
    other == name or @progress.get(other) == (old @progress).get(other)
  }

  claim if @progress.is_empty() { @watermark == old @watermark }

  @tally.remove(@progress.swap_remove(name) else return)
  if earliest(@tally, proof_only(@progress)) is some(passed) { @watermark = passed }
}

fn earliest(tally: Tally, progress: ProofOnly<Map<Name, Mark>>) -> Mark? {
  proved require is_tally_of(tally, progress)
  claim every _, passed in progress { result is some(mark) and mark <= passed }
  claim if result is some(mark) {
    any _, passed in progress { passed == mark }
  }

  prove every _, passed in progress { progress.values().count(it => it == passed) > 0 }
  first = try tally.earliest()
  first
}
