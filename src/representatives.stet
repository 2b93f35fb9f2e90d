// Chooses the server whose files a responder should download to see one side of an explanation.
import json { Json }
import ./differences { variant_name }
import ./evidence { Clue, Explanation, Side, true_witnesses }
import ./fleet { Fleet, Variant }

pub data Representative is Json { server: Text, files: List<Sample> }

// `variant` is "unknown" for a file that may yet arrive. Only a file that's there has a `download`.
pub data Sample is Json { path: Text, variant: Text, download: Text? }

// Returns the address at which a server's file is downloaded, given their name and path.
pub type Locate = fn(Str, Str) -> Text

// Whether this is a server on `side` that supports the explanation, with what it has at each path.
pub spec fn shows_a_supporter(
  said: Representative,
  fleet: Fleet,
  explanation: Explanation,
  side: Side,
) -> Bool {
  any at in true_witnesses(fleet, explanation, side, :supports) {
    shows_server(said, fleet, explanation, at)
  }
}

spec fn shows_server(
  said: Representative,
  fleet: Fleet,
  explanation: Explanation,
  at: Int,
) -> Bool {
  fleet.servers.get(at)?.name == said.server
    and said.files.size == explanation.clues.size
    and every i, clue in explanation.clues { shows_file(said.files[i], fleet, clue, at) }
}

spec fn shows_file(said: Sample, fleet: Fleet, clue: Clue, at: Int) -> Bool {
  copies = fleet.files.get(clue.file) else return false
  said.path == copies.path and match copies.fingerprints.get(at) {
    some(found) => said.download is not none and said.variant == variant_name(:content(found))
    none => said.download is none
      and said.variant
        == if fleet.servers.get(at)?.is_finished == true { "missing" } else { "unknown" }
  }
}

pub fn choose(
  fleet: Fleet,
  explanation: Explanation,
  side: Side,
  locate: Locate,
) -> Representative {
  claim shows_a_supporter(result, fleet, explanation, side)

  at = typical_supporter(fleet, explanation, side)
  server = fleet.servers[at].name
  files = explanation.clues.map(clue => {
    path = fleet.files[clue.file].path
    variant = fleet.files[clue.file].variant_on(fleet.servers, at)
    Sample {
      path,
      variant: variant.map(variant_name) else "unknown",
      download: if variant is some(:content(_)) { locate(server, path) } else { none },
    }
  })

  Representative { server, files }
}

// Prefers a supporter whose files are all known, then the commonest variants, then the first name.
fn typical_supporter(fleet: Fleet, explanation: Explanation, side: Side) -> Size {
  claim true_witnesses(fleet, explanation, side, :supports).has(result)

  alike = explanation.witnesses(fleet, side, :supports).group_by(at => {
    explanation.clues.map(clue => fleet.files[clue.file].variant_on(fleet.servers, at))
  })

  groups = alike.entry_list()
  best = groups.min_by(
    group => (group.key.any(variant => variant is none), -group.value.size, group.value[0])
  ) else panic("a ranked explanation has a supporter on each side")
  best.value[0]
}
