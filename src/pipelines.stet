// The registered pipelines, and the watermark that follows from their progress.
must only panic explicitly

import ./terms { Mark, Name, not_started, Time }

pub type Pipelines {
  pub readonly progress: Map<Name, Mark> = Map(),
  pub readonly watermark: Mark = not_started,
}
  // The watermark is the earliest time that every registered pipeline has passed.
  claim every _, passed in @progress { @watermark <= passed }
  claim @progress.is_empty() or any _, passed in @progress { passed == @watermark }

  // The watermark never moves backward.
  claim every method { @watermark >= old @watermark }

pub fn Pipelines.new() -> Pipelines { Pipelines {} }

// A new pipeline starts at the watermark, since it can't write anything earlier.
pub fn Pipelines.register(edit self, name: Name) {
  claim @watermark == old @watermark
  claim @progress.get(name) == ((old @progress).get(name) else @watermark)
  claim every other: Name {
    other == name or @progress.get(other) == (old @progress).get(other)
  }

  if not @progress.has(name) { @progress[name] = @watermark }
}

pub fn Pipelines.report(edit self, name: Name, time: Time) {
  require @progress.has(name)
  claim @progress.get(name) == max((old @progress)[name], time)
  claim every other: Name {
    other == name or @progress.get(other) == (old @progress).get(other)
  }

  @progress[name] = max(@progress[name], time)
  @watermark = earliest(@progress) else panic("this pipeline is registered")
}

pub fn Pipelines.remove(edit self, name: Name) {
  claim not @progress.has(name)
  claim every other: Name {
    other == name or @progress.get(other) == (old @progress).get(other)
  }

  claim if @progress.is_empty() { @watermark == old @watermark }

  @progress.swap_remove(name)
  if earliest(@progress) is some(passed) { @watermark = passed }
}

fn earliest(progress: Map<Name, Mark>) -> Mark? { progress.values().min() }
