// Counts the servers that are for and against an entry of lines, one by one. The ranking got its
// separation another way, so this is what would notice a mistake in that.
import ./evidence { Side, Verdict }
import ./line_evidence { witnesses_by_content }
import ./line_ranking { Ranked }
import ./lines { Contents }
import ./testimony { Testimony }
import ./uploads { Uploads }

// ## What should be counted

pub spec fn witnesses_of(
  uploads: Uploads<any Contents>,
  ranked: Ranked,
  side: Side,
  verdict: Verdict,
) -> [Int] {
  witnesses_by_content(
    uploads, ranked.file, ranked.having, ranked.points_to, side, verdict, uploads.servers.size,
  )
}

pub spec fn counts(
  said: Testimony,
  uploads: Uploads<any Contents>,
  supporting: [Int],
  against: [Int],
  pending: [Int],
) -> Bool {
  said.supporting == supporting.size
    and said.pending == pending.size
    and said.contradicting == against.size
    and said.contradicting_servers.size == against.size
    and every i, at in against {
      uploads.servers.get(at)?.name == said.contradicting_servers[i]
    }
}

// ## The code

// What one side says about an entry, and the position of its first supporter.
pub fn recount(uploads: Uploads<any Contents>, ranked: Ranked, side: Side) -> (Testimony, Size) {
  claim counts(
    result.0,
    uploads,
    witnesses_of(uploads, ranked, side, :supports),
    witnesses_of(uploads, ranked, side, :contradicts),
    witnesses_of(uploads, ranked, side, :pending),
  )
  claim witnesses_of(uploads, ranked, side, :supports).first() == result.1

  supporting = witnesses(uploads, ranked, side, :supports)
  said = Testimony.of(
    uploads.servers,
    supporting,
    against: witnesses(uploads, ranked, side, :contradicts),
    pending: witnesses(uploads, ranked, side, :pending),
  )

  (said, supporting.first() else panic("a ranked entry has a supporter on each side"))
}

// The positions of the servers on `side` that give this verdict.
fn witnesses(
  uploads: Uploads<any Contents>,
  ranked: Ranked,
  side: Side,
  verdict: Verdict,
) -> List<Size> {
  claim result == witnesses_of(uploads, ranked, side, verdict)

  // No server is cited on the strength of a file that it just hasn't sent yet.
  claim every at in result {
    verdict is :pending
      or uploads.servers[at].is_finished
      or uploads.files[ranked.file].digests.has(at)
  }

  having = Set.of(ranked.having)
  var found = List<Size>()
  for at, server in uploads.servers {
    invariant found == witnesses_by_content(
      uploads, ranked.file, ranked.having, ranked.points_to, side, verdict, at,
    )

    if server.label != side.label { continue }
    digest = uploads.files[ranked.file].digests.get(at)
    has_lines = digest is some(its_own) and having.has(its_own)
    given: Verdict = if digest is none and not server.is_finished {
      :pending
    } else if has_lines == (side == ranked.points_to) {
      :supports
    } else {
      :contradicts
    }

    if given == verdict { found.push(at) }
  }

  found
}
