// The rules that the package promises beyond the claims on its calls, by subject. Their lemmas are
// in proofs/. Nothing here is compiled.

// The same line in quadrat.stet doesn't reach this file, which nothing imports.
must be proved

part proofs/drops, proofs/names, proofs/selection

import sha256
import ./keys { Commitment, SurveyKey }
import ./names
import ./plan { Plot, Quota }
import ./proofs/lists
import ./quadrat { rank, reserves, revised_selection, select }
import ./ranking
import ./reasons
import ./reserving
import ./revision { Drop, is_dropped, undropped }
import ./rules
import ./spelling { are_alike, as_listed }

// ---- Keys and commitments ----

// What a team publishes is what `audit`, or any other program, expects of its key.
pub proof fn commitment_is_sha256(key: SurveyKey) {
  claim key.commitment().digest == sha256.sha256(key.bytes)
}

// A reviewer who reads the published text gets the team's own key and commitment.
pub proof fn published_text_reads_back(key: SurveyKey, commitment: Commitment) {
  claim SurveyKey.from_hex(key.reveal_hex()) == key
  claim Commitment.from_hex(commitment.text()) == commitment
}

// ---- The selection ----

// Reordering the plots or the quotas changes neither whether they're accepted nor what's selected.
// `select` claims that it accepts just the plans that are valid.
pub proof fn order_is_ignored(
  key: SurveyKey,
  plots: [Plot],
  quotas: [Quota],
  other_plots: [Plot],
  other_quotas: [Quota],
) {
  require is_permutation(plots, other_plots), is_permutation(quotas, other_quotas)
  claim plan.is_valid(plots, quotas) == plan.is_valid(other_plots, other_quotas)
  claim if select(key, plots, quotas) returns a
      and select(key, other_plots, other_quotas) returns b {
    a == b
  }

  if select(key, plots, quotas) returns a and select(key, other_plots, other_quotas) returns b {
    only_one_selection(key, plots, quotas, a, b)
  }
}

// A reviewer who checks a selection with `rank` never finds a plot that should have been chosen.
pub proof fn rank_confirms_selection(
  key: SurveyKey,
  plots: [Plot],
  quotas: [Quota],
  taken: Plot,
  left: Plot,
) {
  require plots.has(left), left.stratum == taken.stratum
  claim if select(key, plots, quotas) returns chosen
      and chosen.has(taken)
      and not chosen.has(left) {
    rank(key, taken.id) < rank(key, left.id)
      or (rank(key, taken.id) == rank(key, left.id) and taken.id < left.id)
  }
}

// ---- Reserves and drops ----

// A team can't steer its selection by how many reserves it asks for.
pub proof fn reserves_leave_selection(
  key: SurveyKey,
  plots: [Plot],
  quotas: [Quota],
  others: [Quota],
) {
  require others.size == quotas.size
  require every at, quota in quotas {
    others[at].stratum == quota.stratum and others[at].count == quota.count
  }

  claim if select(key, plots, quotas) returns a and select(key, plots, others) returns b { a == b }

  if select(key, plots, quotas) returns a and select(key, plots, others) returns b {
    only_one_selection(key, plots, quotas, a, b)
  }
}

// A team that has dropped nothing has its first selection.
pub proof fn no_drops_change_nothing(key: SurveyKey, plots: [Plot], quotas: [Quota]) {
  claim revision.are_valid(key, plots, quotas, [])
  claim if select(key, plots, quotas) returns a
      and revised_selection(key, plots, quotas, []) returns b {
    a == b
  }

  if select(key, plots, quotas) returns a and revised_selection(key, plots, quotas, []) returns b {
    only_one_selection(key, plots, quotas, a, b)
  }
}

// Reordering any of the lists changes neither whether the drops are accepted nor what's selected.
pub proof fn order_is_ignored_after_drops(
  key: SurveyKey,
  plots: [Plot],
  quotas: [Quota],
  drops: [Drop],
  other_plots: [Plot],
  other_quotas: [Quota],
  other_drops: [Drop],
) {
  require is_permutation(plots, other_plots), is_permutation(quotas, other_quotas)
  require is_permutation(drops, other_drops)
  claim revision.are_valid(key, plots, quotas, drops)
    == revision.are_valid(key, other_plots, other_quotas, other_drops)
  claim if revised_selection(key, plots, quotas, drops) returns a
      and revised_selection(key, other_plots, other_quotas, other_drops) returns b {
    a == b
  }

  same_plots_left(plots, drops, other_plots, other_drops)
  prove every quota in quotas {
    revision.fit_quota(key, plots, quota, drops)
      == revision.fit_quota(key, other_plots, quota, other_drops)
  } by {
    same_fit(key, quota, plots, drops, other_plots, other_drops)
  }

  if revised_selection(key, plots, quotas, drops) returns a
      and revised_selection(key, other_plots, other_quotas, other_drops) returns b {
    only_one_selection(key, undropped(plots, drops), quotas, a, b)
  }
}

// A reviewer who checks a revised selection with `rank` never finds a plot that was jumped over.
pub proof fn no_plot_jumps_the_queue(
  key: SurveyKey,
  plots: [Plot],
  quotas: [Quota],
  drops: [Drop],
  taken: Plot,
  earlier: Plot,
) {
  require plots.has(earlier), earlier.stratum == taken.stratum
  require (rank(key, earlier.id), earlier.id) < (rank(key, taken.id), taken.id)
  claim if revised_selection(key, plots, quotas, drops) returns chosen and chosen.has(taken) {
    chosen.has(earlier) or any drop in drops { drop.id == earlier.id }
  }
}

// No drops can reach a plot beyond the published reserves.
pub proof fn only_reserves_come_in(
  key: SurveyKey,
  plots: [Plot],
  quotas: [Quota],
  drops: [Drop],
  plot: Plot,
) {
  claim if select(key, plots, quotas) returns first
      and reserves(key, plots, quotas) returns waiting
      and revised_selection(key, plots, quotas, drops) returns chosen
      and chosen.has(plot) {
    first.has(plot) != waiting.has(plot)
  }

  if select(key, plots, quotas) returns first
      and revised_selection(key, plots, quotas, drops) returns chosen
      and chosen.has(plot)
      and quotas.first_where(each => each.stratum == plot.stratum) is some(quota) {
    chosen_by_place(key, plots, quota, first, plot)
    chosen_by_place(key, undropped(plots, drops), quota, chosen, plot)
    place_after_drops(key, plots, drops, plot)
  }
}

// One more drop takes out just that plot and brings in just one, from the same stratum.
pub proof fn no_visit_is_wasted(
  key: SurveyKey,
  plots: [Plot],
  quotas: [Quota],
  drops: [Drop],
  more: [Drop],
  drop: Drop,
  lost: Plot,
) {
  require more == drops + [drop], plots.has(lost), lost.id == drop.id
  claim if revised_selection(key, plots, quotas, drops) returns before
      and revised_selection(key, plots, quotas, more) returns after {
    swaps_one(before, after, lost)
  }

  if revised_selection(key, plots, quotas, drops) returns before
      and revised_selection(key, plots, quotas, more) returns after
      and quotas.first_where(each => each.stratum == lost.stratum) is some(quota) {
    left = undropped(plots, drops)
    fewer = undropped(plots, more)
    prove not is_dropped(drops, lost.id)
    one_fewer_left(plots, drops, more, drop, lost)
    prove not revision.is_dropped_early(key, plots, quota, more, lost)
    one_plot_swapped(key, left, fewer, quotas, quota, before, after, lost)
  }
}

// Whether `lost` is the only plot to go, and just one comes in, from its stratum.
spec fn swaps_one(before: [Plot], after: [Plot], lost: Plot) -> Bool {
  before.has(lost)
    and (every plot in before { after.has(plot) == (plot != lost) })
    and after.count(plot => not before.has(plot)) == 1
    and every plot in after { before.has(plot) or plot.stratum == lost.stratum }
}

// ---- Names and reasons ----

// Nobody visits one plot twice because it was listed again with whitespace around its identifier.
pub proof fn padding_hides_no_repeat(key: SurveyKey, plots: [Plot], quotas: [Quota]) {
  claim if select(key, plots, quotas) returns chosen { chosen.all_distinct(plot => plot.id.trim()) }

  if select(key, plots, quotas) returns chosen {
    prove every plot in chosen { plot.id.trim() == plot.id } by { good_name_is_trimmed(plot.id) }
  }
}

// Reasons once had to be good names, and an audit that passed then has to pass for good.
pub proof fn good_name_is_good_reason(reason: Str) {
  claim if names.is_good(reason) { reasons.is_good(reason) }
}

// ---- Letter case ----

// Nothing is forgiven but the case of the letters A to Z.
pub proof fn only_case_is_forgiven(a: Str, b: Str) {
  claim are_alike(a, b)
    == (a.size == b.size and every i in 0..a.size {
      a[i] == b[i] or (min(a[i], b[i]) is 'A'..='Z' and (Int(a[i]) - b[i]).abs() == 'a' - 'A')
    })
}

// An identifier is only ever taken for a plot that it's like, and never for one of several. It's
// always taken for a plot that it names exactly, or that's the only one like it.
pub proof fn no_plot_is_mistaken(plots: [Plot], plot: Plot, id: Str) {
  require plots.has(plot), plots.all_distinct(each => each.id)
  claim (as_listed(plots, id) == plot.id)
    == (plot.id == id
      or (are_alike(plot.id, id)
        and every other in plots { other == plot or not are_alike(other.id, id) }))
}

// Which plot an identifier counts as doesn't depend on the order of the list.
pub proof fn order_is_ignored_in_spelling(plots: [Plot], other_plots: [Plot], id: Str) {
  require is_permutation(plots, other_plots)
  claim as_listed(plots, id) == as_listed(other_plots, id)
}

// Forgiving case never fails a team whose notes were exact, even if its plan has both W1 and w1.
pub proof fn exact_notes_still_pass(
  key: SurveyKey,
  commitment: Commitment,
  plots: [Plot],
  quotas: [Quota],
  drops: [Drop],
  reported: [Text],
) {
  claim if revised_selection(key, plots, quotas, drops) returns chosen {
    quadrat.revised_selection_forgiving_case(key, plots, quotas, drops) returns same
      and same == chosen
  }

  claim if quadrat.audit(key, commitment, plots, quotas, reported) succeeds {
    quadrat.audit_forgiving_case(key, commitment, plots, quotas, reported) succeeds
  }

  claim if quadrat.audit_with_drops(key, commitment, plots, quotas, drops, reported) returns found {
    quadrat.audit_with_drops_forgiving_case(
      key, commitment, plots, quotas, drops, reported,
    ) returns same and same == found
  }

  prove if revision.are_well_formed(plots, drops) {
    spelling.drops_as_listed(plots, drops) == drops
  }

  prove if every id in reported {
    any plot in plots { plot.id == id }
  } {
    spelling.report_as_listed(plots, reported) == reported
  }
}

// However a team spells its drops, the ranks of the identifiers as they're listed decide what's
// next.
pub proof fn spelling_moves_no_plot_up(
  key: SurveyKey,
  plots: [Plot],
  quotas: [Quota],
  drops: [Drop],
  taken: Plot,
  earlier: Plot,
) {
  require plots.has(earlier), earlier.stratum == taken.stratum
  require (rank(key, earlier.id), earlier.id) < (rank(key, taken.id), taken.id)
  claim if quadrat.revised_selection_forgiving_case(key, plots, quotas, drops) returns chosen
      and chosen.has(taken) {
    plots.has(taken)
      and (chosen.has(earlier) or any drop in drops { are_alike(drop.id, earlier.id) })
  }
}
