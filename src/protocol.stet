// The text of requests and replies. README.md describes it for those who write clients.
must only panic explicitly

import ./state { Change, Refusal }
import ./terms { Mark, Name, not_started, Time }

pub const max_line_size = 1 << 20

pub type Request = change(Change) | watermark | pipelines

pub type Reply = ok(watermark: Mark) | pipelines(List<(Name, Mark)>) | refused(Refusal)

// Returns none if the line isn't a request.
pub fn parse(line: [u8]) -> Request? {
  (verb, rest) = (try line.utf8()).cut(' ')
  match verb {
    "WATERMARK" if rest is none => :watermark
    "PIPELINES" if rest is none => :pipelines
    "REGISTER" => :change(:register(try parse_name(try rest)))
    "REMOVE" => :change(:remove(try parse_name(try rest)))
    "PROGRESS" => {
      (name, time) = try next_word(try rest)
      :change(:progress(try parse_name(name), try parse_time(time)))
    }
    else => none
  }
}

// Returns what's before the first space, and what's after it.
fn next_word(text: Str) -> (Str, Str)? {
  (word, rest) = text.cut(' ')
  (word, try rest)
}

fn parse_name(word: Str) -> Name? { Name.of(word) }

fn parse_time(word: Str) -> Time? { Time.of(try word.to_int()) }

pub fn Reply.text(self) -> Text {
  match self {
    :ok(watermark) => "OK {mark_text(watermark)}\n"
    :pipelines(progress) => {
      var text = "OK {progress.size}\n"
      for (name, passed) in progress.sorted() { text.add("{name} {mark_text(passed)}\n") }
      text
    }
    :refused(:unknown_pipeline) => "ERR unknown_pipeline\n"
    :refused(:too_many_pipelines) => "ERR too_many_pipelines\n"
  }
}

fn mark_text(mark: Mark) -> Text {
  if mark == not_started { "none" } else { "{mark}" }
}
