// The one State that all connections share. No other task runs during a call of the port, which
// is what puts overlapping requests in a one-at-a-time order.
must only panic explicitly

import ./protocol { Reply, Request }
import ./state { Change, State }
import ./terms { Cell, Time, Version }

pub shared port Engine = Core { run, read }

pub type Core { state: State }

pub fn Core.new(take state: State) -> Core { Core { state } }

fn Core.run(edit self, request: Request) -> Reply {
  match request {
    :change(change) => @make(change)
    :read(query) => {
      @state.check_readable(query.time) catch reason { return :refused(reason) }
      :snapshot(query)
    }
    :watermark => :ok(@state.watermark())
    :pipelines => :pipelines(@state.pipelines.progress.map((name, passed) => (name, passed)))
  }
}

fn Core.make(edit self, change: Change) -> Reply {
  @state.apply(change) catch reason { return :refused(reason) }
  :ok(@state.watermark())
}

// Looks up one row of a read that `run` has allowed.
fn Core.read(self, cell: Cell, time: Time) -> Version? {
  @state.read(cell, time) catch _ { panic("the watermark moved backward") }
}
