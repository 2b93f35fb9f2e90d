// What responders are told about the best explanations.
import json { Json }
import ./differences { variant_name }
import ./evidence { Explanation, Side, true_separation, true_witnesses }
import ./fleet { Fleet }
import ./paging
import ./ranking { Scored, deserves_listing, is_best_first }
import ./representatives { Locate, Representative, shows_a_supporter }
import ./testimony { Testimony, Totals, checked_score }

pub data Report is Json { servers: Totals, singles: Page, pairs: Page, searched_all_pairs: Bool }
pub data Page is Json { explanations: List<Finding>, has_more: Bool }

pub data Finding is Json {
  score: F64,
  points_to: Side,
  variants: List<NamedVariant>,
  failing: Testimony,
  healthy: Testimony,
  representatives: Representatives,
}

pub data Representatives is Json { failing: Representative, healthy: Representative }
pub data NamedVariant is Json { path: Text, variant: Text }

pub fn report(fleet: Fleet, offset: Size, limit: Size, locate: Locate) -> Report {
  claim is_ranked(result.singles, fleet) and is_ranked(result.pairs, fleet)
  claim result.servers.failing == fleet.servers.count(server => server.label is :failing)
  claim result.servers.healthy == fleet.servers.count(server => server.label is :healthy)
  claim result.servers.unknown == fleet.servers.count(server => server.label is :unknown)

  // A single is on the first page, unless that says there are more and is full of ones as good.
  claim every single: Explanation {
    if offset == 0 and deserves_listing(fleet, single) {
      shows_or_outranks(result.singles, limit, fleet, single)
    }
  }

  wanted = paging.wanted(offset, limit)
  pairs = ranking.best_pairs(fleet, wanted)
  Report {
    servers: Totals.of(fleet.servers),
    singles: page(fleet, ranking.best_singles(fleet, wanted), offset, limit, locate),
    pairs: page(fleet, pairs.best, offset, limit, locate),
    searched_all_pairs: pairs.is_complete,
  }
}

fn page(fleet: Fleet, ranked: [Scored], offset: Size, limit: Size, locate: Locate) -> Page {
  proved require is_best_first(ranked)
  claim is_ranked(result, fleet)

  // Pages neither overlap nor skip anything.
  claim result.explanations.size == min(limit, max(ranked.size - offset, 0))
  claim result.has_more == (ranked.size > offset + limit)
  claim every i, said in result.explanations {
    describes(said, fleet, ranked[offset + i].explanation)
  }

  (shown, has_more) = paging.cut(ranked, offset, limit)
  Page { explanations: shown.map(scored => finding(fleet, scored, locate)), has_more }
}

fn finding(fleet: Fleet, scored: Scored, locate: Locate) -> Finding {
  claim describes(result, fleet, scored.explanation)
  claim shown_separation(result) == scored.separation

  explanation = scored.explanation
  failing = recount(fleet, explanation, :failing)
  healthy = recount(fleet, explanation, :healthy)
  Finding {
    score: checked_score(fleet.servers, failing, healthy, scored.separation),
    points_to: explanation.points_to,
    variants: explanation.clues.map(clue => {
      NamedVariant { path: fleet.files[clue.file].path, variant: variant_name(clue.variant) }
    }),
    failing,
    healthy,
    representatives: Representatives {
      failing: representatives.choose(fleet, explanation, :failing, locate),
      healthy: representatives.choose(fleet, explanation, :healthy, locate),
    },
  }
}

fn recount(fleet: Fleet, explanation: Explanation, side: Side) -> Testimony {
  claim is_exact(result, fleet, explanation, side)

  // No server is counted twice, or left out.
  claim result.supporting + result.contradicting + result.pending
    == fleet.servers.count(server => server.label == side.label)

  // The three counts add up because each server is in just one of them.
  proof evidence.each_server_has_one_verdict(fleet, explanation, side, fleet.servers.size)
  Testimony.of(
    fleet.servers,
    supporting: explanation.witnesses(fleet, side, :supports),
    against: explanation.witnesses(fleet, side, :contradicts),
    pending: explanation.witnesses(fleet, side, :pending),
  )
}

// Each finding is true, explains something, and is no better than the one above it.
spec fn is_ranked(page: Page, fleet: Fleet) -> Bool {
  every i, said in page.explanations {
    shown_separation(said) > 0
      and (i == 0 or shown_separation(said) <= shown_separation(page.explanations[i - 1]))
      and any explanation: Explanation { describes(said, fleet, explanation) }
  }
}

spec fn shows_or_outranks(page: Page, limit: Int, fleet: Fleet, explanation: Explanation) -> Bool {
  (any said in page.explanations { describes(said, fleet, explanation) })
    or (page.has_more and page.explanations.size == limit and every said in page.explanations {
      shown_separation(said) >= true_separation(fleet, explanation)
    })
}

spec fn shown_separation(said: Finding) -> Int {
  said.failing.supporting * said.healthy.supporting
    - said.failing.contradicting * said.healthy.contradicting
}

spec fn describes(said: Finding, fleet: Fleet, explanation: Explanation) -> Bool {
  said.points_to == explanation.points_to
    and names_its_clues(said.variants, fleet, explanation)
    and is_exact(said.failing, fleet, explanation, :failing)
    and is_exact(said.healthy, fleet, explanation, :healthy)
    and is_its_score(said.score, fleet, explanation)
    and shows_a_supporter(said.representatives.failing, fleet, explanation, :failing)
    and shows_a_supporter(said.representatives.healthy, fleet, explanation, :healthy)
}

spec fn names_its_clues(said: [NamedVariant], fleet: Fleet, explanation: Explanation) -> Bool {
  said.size == explanation.clues.size and every i, clue in explanation.clues {
    fleet.files.get(clue.file)?.path == said[i].path
      and said[i].variant == variant_name(clue.variant)
  }
}

spec fn is_its_score(said: F64, fleet: Fleet, explanation: Explanation) -> Bool {
  pairings = fleet.servers.count(server => server.label is :failing)
    * fleet.servers.count(server => server.label is :healthy)
  identical(said, F64(true_separation(fleet, explanation)) / F64(pairings))
}

spec fn is_exact(said: Testimony, fleet: Fleet, explanation: Explanation, side: Side) -> Bool {
  against = true_witnesses(fleet, explanation, side, :contradicts)
  said.supporting == true_witnesses(fleet, explanation, side, :supports).size
    and said.pending == true_witnesses(fleet, explanation, side, :pending).size
    and said.contradicting == against.size
    and said.contradicting_servers.size == against.size
    and every i, at in against { fleet.servers.get(at)?.name == said.contradicting_servers[i] }
}
