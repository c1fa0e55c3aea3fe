// The form that an update has in the log, and how a start replays it.
must only panic explicitly

import bytes { Bytes }
import ./group { Change }
import ./state { main_group, State, Update }
import ./terms { Cell, Name, Time, Version }

// The first four are changes to `main`, just as they were logged before there were groups.
type Record =
  | register(Name)
  | progress(Name, Time)
  | remove(Name)
  | write(Cell, Version)
  | create(Name)
  | in_group(Name, Change)
  | drop(Name)

Record is Bytes { is_saved = true }

spec fn Record.meaning(self) -> Update {
  match self {
    :register(pipeline) => :change("main", :register(pipeline))
    :progress(pipeline, time) => :change("main", :progress(pipeline, time))
    :remove(pipeline) => :change("main", :remove(pipeline))
    :write(cell, version) => :change("main", :write(cell, version))
    :create(name) => :create(name)
    :in_group(name, change) => :change(name, change)
    :drop(name) => :drop(name)
  }
}

// Whether these are the bytes of a record that stands for the update.
pub spec fn holds(saved: [u8], update: Update) -> Bool {
  any record: Record { bytes.spells(saved, record) and record.meaning() == update }
}

pub fn encode(update: Update) -> List<u8> {
  claim holds(result, update)

  record: Record = match update {
    :create(name) => :create(name)
    :drop(name) => :drop(name)
    :change(name, change) if name != main_group => :in_group(name, change)
    :change(_, :register(pipeline)) => :register(pipeline)
    :change(_, :progress(pipeline, time)) => :progress(pipeline, time)
    :change(_, :remove(pipeline)) => :remove(pipeline)
    :change(_, :write(cell, version)) => :write(cell, version)
  }

  bytes.encode(record)
}

// Returns none if the bytes aren't a record.
pub fn decode(saved: [u8]) -> Update? {
  claim every update: Update {
    if holds(saved, update) { result == update }
  }

  claim (result is none) == (bytes.try_decode<Record>(saved) is none)

  match try bytes.try_decode<Record>(saved) {
    :register(pipeline) => :change(main_group, :register(pipeline))
    :progress(pipeline, time) => :change(main_group, :progress(pipeline, time))
    :remove(pipeline) => :change(main_group, :remove(pipeline))
    :write(cell, version) => :change(main_group, :write(cell, version))
    :create(name) => :create(name)
    :in_group(name, change) => :change(name, change)
    :drop(name) => :drop(name)
  }
}

// Applies a record of the log, and returns false if it's not one that the server could have
// written.
pub fn replay(edit state: State, record: [u8]) -> Bool {
  claim never uses Clock
  claim every update: Update {
    if holds(record, update) {
      result == ((old state).refusal(update) is none)
        and (not result or state.is_after(old state, update))
    }
  }

  claim if decode(record) is none { not result }

  update = decode(record) else return false
  state.apply(update) catch _ { return false }
  true
}

pub fn is_record(record: [u8]) -> Bool {
  claim every update: Update {
    if holds(record, update) { result }
  }

  decode(record) is not none
}
