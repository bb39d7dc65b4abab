// The rules that compare two calls. Nothing here is compiled.

// The same line in quadrat.stet doesn't reach this file, which nothing imports.
must be proved

import sha256
import ./keys { Commitment, SurveyKey }
import ./names
import ./plan { Plot, Quota }
import ./quadrat { rank, select }
import ./rules

// Reordering the plots or the quotas changes neither whether they're accepted nor what's selected.
// `select` claims that it accepts just the plans that are valid.
pub proof fn order_is_ignored(
  key: SurveyKey,
  plots: [Plot],
  quotas: [Quota],
  other_plots: [Plot],
  other_quotas: [Quota],
) {
  require is_permutation(plots, other_plots), is_permutation(quotas, other_quotas)
  claim plan.is_valid(plots, quotas) == plan.is_valid(other_plots, other_quotas)
  claim if select(key, plots, quotas) returns a
      and select(key, other_plots, other_quotas) returns b {
    a == b
  }

  if select(key, plots, quotas) returns a and select(key, other_plots, other_quotas) returns b {
    only_one_selection(key, plots, quotas, a, b)
  }
}

// A reviewer who checks a selection with `rank` never finds a plot that should have been chosen.
pub proof fn rank_confirms_selection(
  key: SurveyKey,
  plots: [Plot],
  quotas: [Quota],
  taken: Plot,
  left: Plot,
) {
  require plots.has(left), left.stratum == taken.stratum
  claim if select(key, plots, quotas) returns chosen
      and chosen.has(taken)
      and not chosen.has(left) {
    rank(key, taken.id) < rank(key, left.id)
      or (rank(key, taken.id) == rank(key, left.id) and taken.id < left.id)
  }
}

// Nobody visits one plot twice because it was listed again with whitespace around its identifier.
pub proof fn padding_hides_no_repeat(key: SurveyKey, plots: [Plot], quotas: [Quota]) {
  claim if select(key, plots, quotas) returns chosen { chosen.all_distinct(plot => plot.id.trim()) }

  if select(key, plots, quotas) returns chosen {
    prove every plot in chosen { plot.id.trim() == plot.id } by { good_name_is_trimmed(plot.id) }
  }
}

// A reviewer who reads the published text gets the team's own key and commitment.
pub proof fn published_text_reads_back(key: SurveyKey, commitment: Commitment) {
  claim SurveyKey.from_hex(key.reveal_hex()) == key
  claim Commitment.from_hex(commitment.text()) == commitment
}

// What a team publishes is what `audit`, or any other program, expects of its key.
pub proof fn commitment_is_sha256(key: SurveyKey) {
  claim key.commitment().digest == sha256.sha256(key.bytes)
}

spec fn is_selection(key: SurveyKey, plots: [Plot], quotas: [Quota], chosen: [Plot]) -> Bool {
  rules.meets_quotas(chosen, quotas)
    and rules.is_drawn_from(chosen, plots)
    and rules.skips_none(key, chosen, plots)
    and rules.is_in_order(key, chosen)
}

// The rules leave no freedom, so any program that keeps them selects the same plots.
proof fn only_one_selection(key: SurveyKey, plots: [Plot], quotas: [Quota], a: [Plot], b: [Plot]) {
  require plan.is_valid(plots, quotas)
  require is_selection(key, plots, quotas, a), is_selection(key, plots, quotas, b)
  claim a == b

  prove every plot in a { b.has(plot) } by { chosen_by_both(key, plots, quotas, a, b, plot) }
  prove every plot in b { a.has(plot) } by { chosen_by_both(key, plots, quotas, b, a, plot) }

  same_members_sorted(a, b, (x, y) => rules.is_listed_before(key, x, y))
}

proof fn chosen_by_both(
  key: SurveyKey,
  plots: [Plot],
  quotas: [Quota],
  a: [Plot],
  b: [Plot],
  plot: Plot,
) {
  require plan.is_valid(plots, quotas), a.has(plot)
  require is_selection(key, plots, quotas, a), is_selection(key, plots, quotas, b)
  claim b.has(plot)

  // If `b` left the plot out, then `a` would have all of `b`'s picks in that stratum. The two have
  // as many picks there, so they'd be the same picks.
  if not b.has(plot) {
    in_a = a.filter(each => each.stratum == plot.stratum)
    in_b = b.filter(each => each.stratum == plot.stratum)
    prove in_a.size == in_b.size
    prove every each in in_b { in_a.has(each) }
    pigeonhole(in_b, each => each, in_a)
  }
}

proof fn good_name_is_trimmed(name: Str) {
  require names.is_good(name)
  claim name.trim() == name

  chars = name.char_list()
  last = name.size - 1
  prove if name[last] < 128 { Int(chars[chars.size - 1]) == name[last] } by {
    utf8_chars_cut(name, last)
  }
}
