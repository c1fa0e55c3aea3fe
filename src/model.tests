// A slow, plain server, written from the words of SPEC.md and README.md. It calls nothing of the
// real one's, and should stay that way.

// There are few names and times, so that steps often collide.
pub type Id = Int where 0 <= it <= 1
pub type Tick = Int where -4 <= it <= 7

// The first and last ticks stand for the earliest and the latest time that there is.
pub table time_of(tick: Tick) -> Int {
  -4   => -9_223_372_036_854_775_807
  7    => 9_223_372_036_854_775_807
  else => tick
}

// The first few values are those that a slip would be likeliest to lose or change.
table value_of(number: u8) -> Text {
  0    => ""
  1    => "none"
  2    => " two, words "
  3    => "caf\u{e9}\t\u{0}"
  else => "{number}"
}

pub type Step =
  | register(pipeline: Id)
  | progress(pipeline: Id, time: Tick)
  | remove(pipeline: Id)
  | write(entity: Id, feature: Id, time: Tick, value: u8)
  | read(time: Tick)
  | watermark
  | pipelines

pub fn Step.line(self) -> Text {
  match self {
    :register(pipeline) => "REGISTER p{pipeline}\n"
    :progress(pipeline, time) => "PROGRESS p{pipeline} {time_of(time)}\n"
    :remove(pipeline) => "REMOVE p{pipeline}\n"
    :write(entity, feature, time, value) =>
      "WRITE e{entity} f{feature} {time_of(time)} {value_of(value)}\n"
    :read(time) => "READ {time_of(time)} e0,e1 f0,f1\n"
    :watermark => "WATERMARK\n"
    :pipelines => "PIPELINES\n"
  }
}

data Write { entity: Id, feature: Id, time: Tick, value: u8 }

// One group, or a server whose clients know of no others.
pub data Model {
  writes: List<Write> = [],              // in the order that they were accepted
  reports: Map<Id, List<Tick>> = Map(),  // the times that each registered pipeline has passed
  watermark: Tick? = none,
  clock: Int? = none,  // the server's clock in whole seconds, if it was started with `--clock s`
}

// Takes a step, and returns the reply.
pub fn Model.run(edit self, step: Step) -> Text {
  match step {
    :register(pipeline) => if not @reports.has(pipeline) {
      @reports[pipeline] = if @watermark is some(mark) { [mark] } else { [] }
    }
    :progress(pipeline, time) => {
      if not @reports.has(pipeline) { return "ERR unknown_pipeline\n" }
      if @clock is some(now) and time_of(time) > now + 5 * 60 {
        return "ERR future {@watermark_text()}\n"
      }

      @reports[pipeline].push(time)
    }
    :remove(pipeline) => if @reports.swap_remove(pipeline) is none {
      return "ERR unknown_pipeline\n"
    }
    :write(entity, feature, time, value) => {
      if @is_sealed(time) { return "ERR late {@watermark_text()}\n" }
      @writes.push(Write { entity, feature, time, value })
    }
    :read(time) => return if @is_sealed(time) {
      @snapshot(time)
    } else {
      "ERR early {@watermark_text()}\n"
    }
    :watermark => {}
    :pipelines => return @listing()
  }

  for time in -4..=7 {
    if not @is_sealed(time) and @have_all_passed(time) { @watermark = time }
  }

  "OK {@watermark_text()}\n"
}

fn Model.have_all_passed(self, time: Tick) -> Bool {
  not @reports.is_empty() and @reports.values().all(times => times.any(passed => passed >= time))
}

fn Model.is_sealed(self, time: Tick) -> Bool { @watermark is some(mark) and time <= mark }

fn Model.watermark_text(self) -> Text { mark_text(@watermark) }

fn mark_text(mark: Tick?) -> Text {
  if mark is some(time) { "{time_of(time)}" } else { "none" }
}

fn Model.listing(self) -> Text {
  var text = "OK {@reports.size}\n"
  for pipeline in 0..=1 {
    if @reports.get(pipeline) is some(times) { text.add("p{pipeline} {mark_text(times.max())}\n") }
  }

  text
}

fn Model.snapshot(self, time: Tick) -> Text {
  var text = "OK 4\n"
  for entity in 0..=1 {
    for feature in 0..=1 {
      text.add("e{entity} f{feature} {@found(entity, feature, time)}\n")
    }
  }

  text
}

// Returns the end of a row.
fn Model.found(self, entity: Id, feature: Id, time: Tick) -> Text {
  known = @writes.filter(it => it.entity == entity and it.feature == feature and it.time <= time)

  // The sort is stable, so the last of a tie is the one that was accepted last.
  if known.sorted_by(it => it.time).last() is some(it) {
    "{time_of(it.time)} {value_of(it.value)}"
  } else {
    "none"
  }
}

// ## Groups

// These are in byte order.
pub table GroupId | word: Str {
  geo             | "Geo"
  main            | "main"
  risk            | "risk"
}

pub type GroupStep =
  | plain(Step)
  | inside(GroupId, Step)
  | create(GroupId)
  | drop(GroupId)
  | join(time: Tick, first: GroupId, second: GroupId?, third: GroupId?)
  | groups

// The same steps, as a client that knows of no groups sends them.
pub fn plain(steps: [Step]) -> List<GroupStep> { steps.map(step => GroupStep.plain(step)) }

// The pairs of a join differ in their features, so that a mix-up shows.
fn pairs_of(first: GroupId, second: GroupId?, third: GroupId?) -> List<(GroupId, List<Id>)> {
  var pairs: List<(GroupId, List<Id>)> = [(first, [0, 1])]
  if second is some(group) { pairs.push((group, [1])) }
  if third is some(group) { pairs.push((group, [1, 0, 0])) }
  pairs
}

pub fn GroupStep.line(self) -> Text {
  match self {
    :plain(step) => step.line()
    :inside(group, step) => "IN {group.word} {step.line()}"
    :create(group) => "CREATE {group.word}\n"
    :drop(group) => "DROP {group.word}\n"
    :join(time, first, second, third) => {
      pairs = pairs_of(first, second, third).map(((group, features)) => {
        "{group.word} {features.map(feature => "f{feature}").join(",")}"
      })

      "JOIN {time_of(time)} e0,e1 {pairs.join(" ")}\n"
    }
    :groups => "GROUPS\n"
  }
}

pub data GroupsModel { groups: Map<GroupId, Model> = Map.of_pairs([(GroupId.main, Model {})]) }

pub fn GroupsModel.run(edit self, step: GroupStep) -> Text {
  match step {
    :plain(inner) => @groups[:main].run(inner)
    :inside(group, inner) => if @groups.has(group) {
      @groups[group].run(inner)
    } else {
      "ERR unknown_group\n"
    }
    :create(group) => @groups.get_or_insert(group, Model {}).run(:watermark)
    :drop(group) => @drop(group)
    :join(time, first, second, third) => @join(time, pairs_of(first, second, third))
    :groups => {
      names = GroupId.all.filter(group => @groups.has(group))
      lines = names.map(group => "{group.word} {@groups[group].watermark_text()}\n")
      "OK {lines.size}\n{lines.join("")}"
    }
  }
}

// A group has to stay if there's any time at which it could have been read.
fn GroupsModel.drop(edit self, group: GroupId) -> Text {
  if not @groups.has(group) { return "ERR unknown_group\n" }
  if group == :main or any time in -4..=7 { @groups[group].is_sealed(time) } {
    return "ERR cannot_drop\n"
  }

  @groups.swap_remove(group)
  "OK\n"
}

fn GroupsModel.join(self, time: Tick, pairs: [(GroupId, List<Id>)]) -> Text {
  named = pairs.map(pair => pair.0)
  if not named.all(group => @groups.has(group)) { return "ERR unknown_group\n" }
  if not named.all(group => @groups[group].is_sealed(time)) {
    // The sort is stable, so a tie goes to the one that was named first.
    slowest = named.sorted_by(group => @groups[group].watermark else Int.min_value())[0]
    return "ERR early {@groups[slowest].watermark_text()} {slowest.word}\n"
  }

  var rows = List<Text>()
  for entity in 0..=1 {
    for (group, features) in pairs {
      for feature in features {
        found = @groups[group].found(entity, feature, time)
        rows.push("e{entity} {group.word} f{feature} {found}\n")
      }
    }
  }

  "OK {rows.size}\n{rows.join("")}"
}

// ## Steps that tests share

// Drawn steps seldom start a group by themselves. These leave `Geo` to them.
pub const opening_group_steps: List<GroupStep> = [
  GroupStep.create(:risk),
  :plain(:register(0)),
  :inside(:risk, :register(0)),
  :plain(:progress(0, -4)),
]

// These seal and read every time, so that no accepted write goes unseen.
pub const closing_steps: List<Step> = [
  Step.watermark,
  :pipelines,
  :register(0),
  :remove(1),
  :progress(0, 7),
] + List.filled_by(12, i => Step.read(i - 4))

// These seal and join every time in every group.
pub fn closing_group_steps() -> List<GroupStep> {
  var steps: List<GroupStep> = [:groups]
  for group in GroupId.all {
    steps.push(:create(group))
    for step in [Step.pipelines, :register(0), :remove(1), :progress(0, 7)] {
      steps.push(:inside(group, step))
    }
  }

  steps
    + List.filled_by(12, i => GroupStep.join(i - 4, :geo, :risk, :main))
    + List.filled_by(12, i => GroupStep.join(i - 4, :risk, none, none))
}

pub type ClockTick = Int where -3 <= it <= 5  // This and the next tick stand for themselves.

// Drawn steps seldom land on the limit, so these report just past it, and then at it.
pub fn reports_around(limit: ClockTick) -> List<Step> {
  [:register(0), :progress(0, limit + 1), :progress(0, limit)]
}
