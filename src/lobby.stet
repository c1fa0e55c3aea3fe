// The connections that haven't signed in, which are called strangers. There's room for only so
// many, so each newcomer beyond that turns out the one that has been there longest.
must only panic explicitly

import tasks

// That's enough for 200 clients that connect at once, and some others meanwhile. With the longest
// lines, so many take about 16 MB, which fits beside a full server's values under any limit.
const max_strangers = 300

// A connection leaves this much memory with the runtime, which keeps it for a later one.
const size_each = 14 << 10

pub const max_size = max_strangers * size_each

const turned_out = tasks.Notify.new()

pub shared port Lobby = Strangers { enter, leave, size }

// Each has a number, and the earliest is first.
pub type Strangers { numbers: List<Size> = [], arrival_count: Size = 0, most_at_once: Size = 0 }
  claim @numbers.size <= @most_at_once <= 300

pub fn Strangers.new() -> Strangers { Strangers {} }

unique type Place { number: Size } cleanup Lobby.leave(number)

// Runs `f` for a stranger, and cancels it if the stranger is turned out.
pub inline fn hold<R: Any>(f: fn() -> R) -> R {
  place = Lobby.enter()
  tasks.cancel_on_wake(turned_out.derive(place.number), f)
}

fn Strangers.enter(edit self) -> Place {
  if @numbers.size == max_strangers { turned_out.derive(@numbers.remove(0)).wake_all() }
  @arrival_count += 1
  @numbers.push(@arrival_count)
  @most_at_once = max(@most_at_once, @numbers.size)
  Place { number: @arrival_count }
}

fn Strangers.leave(edit self, number: Size) {
  if @numbers.find(number) is some(at) { @numbers.remove(at) }
}

// How much of the memory that lasts is down to strangers, including those that have gone.
fn Strangers.size(self) -> Size {
  claim result <= max_size

  @most_at_once * size_each
}
