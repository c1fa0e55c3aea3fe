// The connections that haven't signed in, which are called strangers. There's room for only so
// many, so each newcomer beyond that turns out the one that has been there longest.
must only panic explicitly

import tasks

// That's enough for 200 clients that connect at once, and some others meanwhile.
const max_strangers = 300

// Strangers take memory in two ways. Their lines take about 12 MB at most, but that goes when they
// do, and fits beside a full server's values under any limit. And the runtime keeps a little of
// each connection for a later one. That comes to 4 MB at most, and it lasts, so memory.stet counts
// it.
const kept_bytes_each = 14 << 10
pub const max_kept_bytes = max_strangers * kept_bytes_each

const turned_out = tasks.Notify.new()

pub shared port Lobby = Strangers { enter, leave, kept_bytes }

// Each has a number, and the earliest is first.
pub type Strangers { numbers: List<Size> = [], arrival_count: Size = 0, most_at_once: Size = 0 }
  claim @numbers.size <= @most_at_once <= 300

pub fn Strangers.new() -> Strangers { Strangers {} }

unique type Place { number: Size } cleanup Lobby.leave(number)

// Runs `f` for a stranger, and cancels it if the stranger is turned out.
pub inline fn hold<R: Any>(f: fn() -> R) -> R {
  place = Lobby.enter()
  tasks.cancel_on_wake(turned_out.derive(place.number), f)
}

fn Strangers.enter(edit self) -> Place {
  if @numbers.size == max_strangers { turned_out.derive(@numbers.remove(0)).wake_all() }
  @arrival_count += 1
  @numbers.push(@arrival_count)
  @most_at_once = max(@most_at_once, @numbers.size)
  Place { number: @arrival_count }
}

fn Strangers.leave(edit self, number: Size) {
  if @numbers.find(number) is some(at) { @numbers.remove(at) }
}

// The memory that the runtime has kept from the largest crowd so far, even if that has gone.
fn Strangers.kept_bytes(self) -> Size {
  claim result <= max_kept_bytes

  @most_at_once * kept_bytes_each
}
