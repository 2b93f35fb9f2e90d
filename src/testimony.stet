// The counts and the score that both rankings show. Each report finds its own witnesses, apart from
// the search that ranked them.
import json { Json }
import ./evidence { Tally, separation }
import ./fleet { Label, Server }

pub data Totals is Json { failing: Size, healthy: Size, unknown: Size }

pub fn Totals.of(servers: [Server]) -> Totals {
  Totals {
    failing: total(servers, :failing),
    healthy: total(servers, :healthy),
    unknown: total(servers, :unknown),
  }
}

fn total(servers: [Server], label: Label) -> Size { servers.count(server => server.label == label) }

// What one side's servers say about an explanation or an entry of lines.
pub data Testimony is Json {
  supporting: Size,
  contradicting: Size,
  pending: Size,
  contradicting_servers: List<Text>,
}

// Each list has the positions of the servers that gave that verdict.
pub fn Testimony.of(
  servers: [Server],
  supporting: [Size],
  against: [Size],
  pending: [Size],
) -> Testimony {
  Testimony {
    supporting: supporting.size,
    contradicting: against.size,
    pending: pending.size,
    contradicting_servers: against.map(at => servers[at].name),
  }
}

fn Testimony.tally(self) -> Tally {
  Tally { supporting: @supporting, contradicting: @contradicting }
}

// `ranked_by` is the separation that the search found. This panics unless the testimony agrees, so
// a mistake in a search can't show a wrong score.
pub fn checked_score(
  servers: [Server],
  failing: Testimony,
  healthy: Testimony,
  ranked_by: Int,
) -> F64 {
  spec pairings = servers.count(server => server.label is :failing)
    * servers.count(server => server.label is :healthy)
  claim pairings <= Int.max_value() and identical(result, F64(ranked_by) / F64(pairings))
  claim ranked_by
    == failing.supporting * healthy.supporting - failing.contradicting * healthy.contradicting

  if separation(failing.tally(), healthy.tally()) != ranked_by {
    panic("the ranking's counts are the same as the evidence's")
  }

  F64(ranked_by) / F64(total(servers, :failing) * total(servers, :healthy))
}
