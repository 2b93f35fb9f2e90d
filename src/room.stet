// Keeps some of the service's memory free of uploads. The store only refuses them at 75%. By then
// it may refuse to log anyone in too, and nobody can delete anything without that.
import error
import serving
import ./state { database }

const max_percent_used = 65
const max_wait = 10s

// How much memory is in use can't be read in a change. So measure it before, and `check` it inside,
// where a repeated request or an outsider has already been answered.
pub type Room { is_full: Bool }

// If deleted files are still being cleared, this waits a while for the room that they'll leave.
pub fn measure() -> Room {
  deadline = Clock.monotonic() + max_wait
  while is_full() and database.state().is_clearing_files() and Clock.monotonic() < deadline {
    if Timer.sleep(50ms) is not :woke { break }
  }

  Room { is_full: is_full() }
}

fn is_full() -> Bool { serving.lasts_past(max_percent_used, 0) }

pub fn Room.check(self) {
  if @is_full {
    fail error.new_with_cause(507, "memory is too full for an upload", :no_memory, code: "memory")
  }
}
