// Keeps some of the service's memory free of uploads. The store only refuses them at 75%. By then
// it may refuse to log anyone in too, and nobody can delete anything without that.
import error
import serving

const max_percent_used = 65

// How much memory is in use can't be read in a change. So measure it before, and `check` it inside,
// where a repeated request or an outsider has already been answered.
pub type Room { is_full: Bool }

pub fn measure() -> Room { Room { is_full: serving.lasts_past(max_percent_used, 0) } }

pub fn Room.check(self) {
  if @is_full {
    fail error.new_with_cause(507, "memory is too full for an upload", :no_memory, code: "memory")
  }
}
