// What responders are told about the best explanations.
import json { Json }
import ./differences { variant_name }
import ./evidence { Explanation, Side, Tally, separation, true_separation, true_witnesses }
import ./fleet { Fleet, Label, Server }
import ./ranking { Scored, deserves_listing, is_best_first }
import ./representatives { Locate, Representative, shows_a_supporter }

pub data Report is Json { servers: Totals, singles: Page, pairs: Page, searched_all_pairs: Bool }
pub data Totals is Json { failing: Size, healthy: Size, unknown: Size }
pub data Page is Json { explanations: List<Finding>, has_more: Bool }

pub data Finding is Json {
  score: F64,
  points_to: Side,
  variants: List<NamedVariant>,
  failing: Testimony,
  healthy: Testimony,
  representatives: Representatives,
}

pub data Representatives is Json { failing: Representative, healthy: Representative }
pub data NamedVariant is Json { path: Text, variant: Text }

// What one side's servers say about an explanation.
pub data Testimony is Json {
  supporting: Size,
  contradicting: Size,
  pending: Size,
  contradicting_servers: List<Text>,
}

pub fn report(fleet: Fleet, offset: Size, limit: Size, locate: Locate) -> Report {
  claim is_ranked(result.singles, fleet) and is_ranked(result.pairs, fleet)
  claim result.servers.failing == fleet.servers.count(server => server.label is :failing)
  claim result.servers.healthy == fleet.servers.count(server => server.label is :healthy)
  claim result.servers.unknown == fleet.servers.count(server => server.label is :unknown)

  // A single is on the first page, unless that says there are more and is full of ones as good.
  claim every single: Explanation {
    if offset == 0 and deserves_listing(fleet, single) {
      shows_or_outranks(result.singles, limit, fleet, single)
    }
  }

  wanted = offset + limit + 1  // The last shows whether there are more.
  pairs = ranking.best_pairs(fleet, wanted)
  Report {
    servers: totals(fleet.servers),
    singles: page(fleet, ranking.best_singles(fleet, wanted), offset, limit, locate),
    pairs: page(fleet, pairs.best, offset, limit, locate),
    searched_all_pairs: pairs.is_complete,
  }
}

pub fn totals(servers: [Server]) -> Totals {
  Totals {
    failing: total(servers, :failing),
    healthy: total(servers, :healthy),
    unknown: total(servers, :unknown),
  }
}

fn total(servers: [Server], label: Label) -> Size { servers.count(server => server.label == label) }

fn page(fleet: Fleet, ranked: [Scored], offset: Size, limit: Size, locate: Locate) -> Page {
  proved require is_best_first(ranked)
  claim is_ranked(result, fleet)

  // Pages neither overlap nor skip anything.
  claim result.explanations.size == min(limit, max(ranked.size - offset, 0))
  claim result.has_more == (ranked.size > offset + limit)
  claim every i, said in result.explanations {
    describes(said, fleet, ranked[offset + i].explanation)
  }

  rest = ranked[min(offset, ranked.size)..]
  Page {
    explanations: rest.first_items(limit).map(scored => finding(fleet, scored, locate)),
    has_more: rest.size > limit,
  }
}

fn finding(fleet: Fleet, scored: Scored, locate: Locate) -> Finding {
  claim describes(result, fleet, scored.explanation)
  claim shown_separation(result) == scored.separation

  explanation = scored.explanation
  failing = testimony(fleet, explanation, :failing)
  healthy = testimony(fleet, explanation, :healthy)
  if separation(failing.tally(), healthy.tally()) != scored.separation {
    panic("the ranking's counts are the same as the evidence's")
  }

  pairings = total(fleet.servers, :failing) * total(fleet.servers, :healthy)
  Finding {
    score: F64(scored.separation) / F64(pairings),
    points_to: explanation.points_to,
    variants: explanation.clues.map(clue => {
      NamedVariant { path: fleet.files[clue.file].path, variant: variant_name(clue.variant) }
    }),
    failing,
    healthy,
    representatives: Representatives {
      failing: representatives.choose(fleet, explanation, :failing, locate),
      healthy: representatives.choose(fleet, explanation, :healthy, locate),
    },
  }
}

fn testimony(fleet: Fleet, explanation: Explanation, side: Side) -> Testimony {
  claim is_exact(result, fleet, explanation, side)

  // No server is counted twice, or left out.
  claim result.supporting + result.contradicting + result.pending
    == total(fleet.servers, side.label)

  proof evidence.each_server_has_one_verdict(fleet, explanation, side, fleet.servers.size)
  against = explanation.witnesses(fleet, side, :contradicts)
  Testimony {
    supporting: explanation.witnesses(fleet, side, :supports).size,
    contradicting: against.size,
    pending: explanation.witnesses(fleet, side, :pending).size,
    contradicting_servers: against.map(at => fleet.servers[at].name),
  }
}

pub fn Testimony.tally(self) -> Tally {
  Tally { supporting: @supporting, contradicting: @contradicting }
}

// Each finding is true, explains something, and is no better than the one above it.
spec fn is_ranked(page: Page, fleet: Fleet) -> Bool {
  every i, said in page.explanations {
    shown_separation(said) > 0
      and (i == 0 or shown_separation(said) <= shown_separation(page.explanations[i - 1]))
      and any explanation: Explanation { describes(said, fleet, explanation) }
  }
}

spec fn shows_or_outranks(page: Page, limit: Int, fleet: Fleet, explanation: Explanation) -> Bool {
  (any said in page.explanations { describes(said, fleet, explanation) })
    or (page.has_more and page.explanations.size == limit and every said in page.explanations {
      shown_separation(said) >= true_separation(fleet, explanation)
    })
}

spec fn shown_separation(said: Finding) -> Int {
  said.failing.supporting * said.healthy.supporting
    - said.failing.contradicting * said.healthy.contradicting
}

spec fn describes(said: Finding, fleet: Fleet, explanation: Explanation) -> Bool {
  said.points_to == explanation.points_to
    and names_its_clues(said.variants, fleet, explanation)
    and is_exact(said.failing, fleet, explanation, :failing)
    and is_exact(said.healthy, fleet, explanation, :healthy)
    and is_its_score(said.score, fleet, explanation)
    and shows_a_supporter(said.representatives.failing, fleet, explanation, :failing)
    and shows_a_supporter(said.representatives.healthy, fleet, explanation, :healthy)
}

spec fn names_its_clues(said: [NamedVariant], fleet: Fleet, explanation: Explanation) -> Bool {
  said.size == explanation.clues.size and every i, clue in explanation.clues {
    fleet.files.get(clue.file)?.path == said[i].path
      and said[i].variant == variant_name(clue.variant)
  }
}

spec fn is_its_score(said: F64, fleet: Fleet, explanation: Explanation) -> Bool {
  pairings = fleet.servers.count(server => server.label is :failing)
    * fleet.servers.count(server => server.label is :healthy)
  identical(said, F64(true_separation(fleet, explanation)) / F64(pairings))
}

spec fn is_exact(said: Testimony, fleet: Fleet, explanation: Explanation, side: Side) -> Bool {
  against = true_witnesses(fleet, explanation, side, :contradicts)
  said.supporting == true_witnesses(fleet, explanation, side, :supports).size
    and said.pending == true_witnesses(fleet, explanation, side, :pending).size
    and said.contradicting == against.size
    and said.contradicting_servers.size == against.size
    and every i, at in against { fleet.servers.get(at)?.name == said.contradicting_servers[i] }
}
