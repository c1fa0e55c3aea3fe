// The text of requests and replies. README.md describes it for those who write clients.
must only panic explicitly

import ./group { Change }
import ./refusal { Refusal }
import ./state { main_group, Update }
import ./terms { Cell, Mark, Name, NameList, not_started, PairList, Time, Value, Version }
import ./trash { DropId }

pub const max_line_size = 1 << 20
pub const max_cells_per_read = 1_000_000

// Asks for each of the features of each of the entities.
pub data Read { group: Name, time: Time, entities: NameList, features: NameList }

fn Read.cell_count(self) -> i128 { i128(@entities.count(",") + 1) * (@features.count(",") + 1) }

// Asks for features of each entity from several groups.
pub data Join { time: Time, entities: NameList, pairs: PairList }

fn Join.cell_count(self) -> i128 {
  i128(@entities.count(",") + 1) * (i128(@pairs.count(",")) + @pairs.count("\n") + 1)
}

pub type Request =
  | update(Update)
  | read(Read)
  | join(Join)
  | watermark(group: Name)
  | pipelines(group: Name)
  | groups

pub type Reply =
  | ok(watermark: Mark)
  | dropped(DropId)              // The id isn't sent. It's for asking if the memory is free yet.
  | read(Read)                   // The read is allowed. Its rows are looked up as they're sent.
  | join(Join)                   // So is this.
  | listing(List<(Name, Mark)>)  // pipelines with their progress, or groups with their watermarks
  | refused(Refusal)
  | failed(Failure)

// The lines after such a reply aren't run. Otherwise a progress report could overtake a write that
// was lost, or whose group was mistyped, and seal a snapshot without it. And a load could
// go into a group that was meant to have been dropped.
pub fn Reply.ends_connection(self) -> Bool {
  self is :failed(_) | :refused(:unknown_group | :cannot_drop)
}

pub type Failure =
  | denied
  | bad_request
  | too_long
  | busy         // There's no room for the connection.
  | full         // There's no room for the change, in memory or on disk.
  | unavailable  // The disk failed, and the change wasn't made.
  | unconfirmed  // A sync failed or was cut short, so unanswered changes may or may not last.

// Returns none if the line isn't a request.
pub fn parse(line: [u8]) -> Request? {
  text = try line.utf8()
  (verb, rest) = text.cut(' ')
  match verb {
    "GROUPS" if rest is none => :groups
    "CREATE" => :update(:create(try parse_name(try rest)))
    "DROP" => :update(:drop(try parse_name(try rest)))
    "JOIN" => :join(try parse_join(try rest))
    "IN" => {
      (group, request) = try next_word(try rest)
      parse_in(try parse_name(group), request)
    }
    else => parse_in(main_group, text)
  }
}

// Parses a request that's run in one group.
fn parse_in(group: Name, text: Str) -> Request? {
  (verb, rest) = text.cut(' ')
  match verb {
    "WATERMARK" if rest is none => :watermark(group)
    "PIPELINES" if rest is none => :pipelines(group)
    "READ" => :read(try parse_read(group, try rest))
    else => :update(:change(group, try parse_change(verb, try rest)))
  }
}

fn parse_change(verb: Str, text: Str) -> Change? {
  match verb {
    "REGISTER" => :register(try parse_name(text))
    "REMOVE" => :remove(try parse_name(text))
    "PROGRESS" => {
      (name, time) = try next_word(text)
      :progress(try parse_name(name), try parse_time(time))
    }
    "WRITE" => parse_write(text)
    else => none
  }
}

fn parse_write(text: Str) -> Change? {
  (entity, after_entity) = try next_word(text)
  (feature, after_feature) = try next_word(after_entity)
  (time, value) = try next_word(after_feature)
  :write(
    Cell { entity: try parse_name(entity), feature: try parse_name(feature) },
    Version { time: try parse_time(time), value: try Value.of(value) },
  )
}

fn parse_read(group: Name, text: Str) -> Read? {
  (time, after_time) = try next_word(text)
  (entities, features) = try next_word(after_time)
  read = Read {
    group,
    time: try parse_time(time),
    entities: try NameList.of(entities),
    features: try NameList.of(features),
  }

  if read.cell_count() <= max_cells_per_read { read } else { none }
}

fn parse_join(text: Str) -> Join? {
  (time, after_time) = try next_word(text)
  (entities, pairs) = try next_word(after_time)
  join = Join {
    time: try parse_time(time),
    entities: try NameList.of(entities),
    pairs: try parse_pairs(pairs),
  }

  if join.cell_count() <= max_cells_per_read { join } else { none }
}

// Every second space ends a pair.
fn parse_pairs(text: Str) -> PairList? {
  var pairs = copy text.bytes, is_after_group = false
  for edit byte in pairs {
    if byte != ' ' { continue }
    if is_after_group { byte = '\n' }
    is_after_group = not is_after_group
  }

  PairList.of(try pairs.into_text())
}

// Returns what's before the first space, and what's after it.
fn next_word(text: Str) -> (Str, Str)? {
  (word, rest) = text.cut(' ')
  (word, try rest)
}

fn parse_name(word: Str) -> Name? { Name.of(word) }

fn parse_time(word: Str) -> Time? { Time.of(try word.to_int()) }

// Returns the whole reply, apart from the rows of a read or a join.
pub fn Reply.text(self) -> Text {
  // A client can always tell a refusal from a success, and read back the watermark that was meant.
  claim result.starts_with(match self {
    :refused(_) | :failed(_) => "ERR "
    :dropped(_) => "OK\n"
    else => "OK "
  })

  claim if self is :ok(watermark) { shows_mark(result, "OK ", watermark) }
  claim if self is :refused(:late(watermark)) { shows_mark(result, "ERR late ", watermark) }
  claim if self is :refused(:early(watermark)) { shows_mark(result, "ERR early ", watermark) }
  claim if self is :refused(:future(watermark)) { shows_mark(result, "ERR future ", watermark) }
  claim if self is :refused(:early_in(watermark, group)) {
    result.ends_with(" {group}\n")
      and shows_mark(result.bytes[..result.size - group.size - 2] + "\n", "ERR early ", watermark)
  }

  match self {
    :ok(watermark) => "OK {mark_text(watermark)}\n"
    :dropped(_) => "OK\n"
    :read(read) => "OK {read.cell_count()}\n"
    :join(join) => "OK {join.cell_count()}\n"
    :listing(marks) => {
      var text = "OK {marks.size}\n"
      for (name, mark) in marks.sorted() { text.add("{name} {mark_text(mark)}\n") }
      text
    }
    :failed(failure) => failure_text(failure)
    :refused(:late(watermark)) => "ERR late {mark_text(watermark)}\n"
    :refused(:early(watermark)) => "ERR early {mark_text(watermark)}\n"
    :refused(:early_in(watermark, group)) => "ERR early {mark_text(watermark)} {group}\n"
    :refused(:future(watermark)) => "ERR future {mark_text(watermark)}\n"
    :refused(:unknown_pipeline) => "ERR unknown_pipeline\n"
    :refused(:too_many_pipelines) => "ERR too_many_pipelines\n"
    :refused(:unknown_group) => "ERR unknown_group\n"
    :refused(:too_many_groups) => "ERR too_many_groups\n"
    :refused(:cannot_drop) => "ERR cannot_drop\n"
  }
}

// Whether a line is `opening` and then a word that a client would read as `mark`.
spec fn shows_mark(line: [u8], opening: [u8], mark: Mark) -> Bool {
  if line.size <= opening.size or not line.starts_with(opening) or not line.ends_with("\n") {
    return false
  }

  word = line[opening.size..line.size - 1]
  if mark == not_started { word == "none" } else { parsed_int(word) == mark }
}

pub fn failure_text(failure: Failure) -> Text { "ERR {failure.name}\n" }

// A join's row shows its group, and a read's doesn't.
pub fn add_row(edit output: Text, cell: Cell, shown_group: Str?, found: Version?) {
  output.add(cell.entity)
  if shown_group is some(group) { output.add(" {group}") }
  if found is some(version) {
    output.add(" {cell.feature} {version.time} {version.value}\n")
  } else {
    output.add(" {cell.feature} none\n")
  }
}

fn mark_text(mark: Mark) -> Text {
  if mark == not_started { "none" } else { "{mark}" }
}
