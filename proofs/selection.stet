// The lemmas behind the rules on the selection in proved.stet.

part of proved

spec fn is_selection(key: SurveyKey, plots: [Plot], quotas: [Quota], chosen: [Plot]) -> Bool {
  rules.meets_quotas(chosen, quotas)
    and rules.is_drawn_from(chosen, plots)
    and rules.skips_none(key, chosen, plots)
    and rules.is_in_order(key, chosen)
}

spec fn have_quotas(plots: [Plot], quotas: [Quota]) -> Bool {
  every plot in plots {
    any quota in quotas { quota.stratum == plot.stratum }
  }
}

// The rules leave no freedom, so any program that keeps them selects the same plots.
proof fn only_one_selection(key: SurveyKey, plots: [Plot], quotas: [Quota], a: [Plot], b: [Plot]) {
  require have_quotas(plots, quotas)
  require is_selection(key, plots, quotas, a), is_selection(key, plots, quotas, b)
  claim a == b

  prove every plot in a { b.has(plot) } by { chosen_by_both(key, plots, quotas, a, b, plot) }
  prove every plot in b { a.has(plot) } by { chosen_by_both(key, plots, quotas, b, a, plot) }

  same_members_sorted(a, b, (x, y) => rules.is_listed_before(key, x, y))
}

proof fn chosen_by_both(
  key: SurveyKey,
  plots: [Plot],
  quotas: [Quota],
  a: [Plot],
  b: [Plot],
  plot: Plot,
) {
  require have_quotas(plots, quotas), a.has(plot)
  require is_selection(key, plots, quotas, a), is_selection(key, plots, quotas, b)
  claim b.has(plot)

  // If `b` left the plot out, then `a` would have all of `b`'s picks in that stratum. The two have
  // as many picks there, so they'd be the same picks.
  if not b.has(plot) {
    in_a = a.filter(each => each.stratum == plot.stratum)
    in_b = b.filter(each => each.stratum == plot.stratum)
    prove in_a.size == in_b.size
    prove every each in in_b { in_a.has(each) }
    pigeonhole(in_b, each => each, in_a)
  }
}
