// The one State that all connections share. No other task runs during a call of the port, which
// is what puts overlapping requests in a one-at-a-time order.
must only panic explicitly

import ./protocol { Reply, Request }
import ./state { Change, State }

pub shared port Engine = Core { run }

pub type Core { state: State }

pub fn Core.new(take state: State) -> Core { Core { state } }

fn Core.run(edit self, request: Request) -> Reply {
  match request {
    :change(change) => @make(change)
    :watermark => :ok(@state.watermark())
    :pipelines => :pipelines(@state.pipelines.progress.map((name, passed) => (name, passed)))
  }
}

fn Core.make(edit self, change: Change) -> Reply {
  @state.apply(change) catch reason { return :refused(reason) }
  :ok(@state.watermark())
}
