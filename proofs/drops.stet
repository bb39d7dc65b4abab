// The lemmas behind the rules on drops in proved.stet.

part of proved

// A plot is chosen just when those before it don't fill the quota.
proof fn chosen_by_place(key: SurveyKey, plots: [Plot], quota: Quota, chosen: [Plot], plot: Plot) {
  require plots.all_distinct(each => each.id), plots.has(plot), plot.stratum == quota.stratum
  require rules.is_drawn_from(chosen, plots), rules.skips_none(key, chosen, plots)
  require chosen.count(each => each.stratum == quota.stratum) == quota.count
  claim chosen.has(plot) == (reserving.place(key, plots, plot) < quota.count)

  picks = chosen.filter(each => each.stratum == quota.stratum)
  earlier =
    plots.filter(each => each.stratum == plot.stratum and ranking.precedes(key, each.id, plot.id))
  if chosen.has(plot) {
    pigeonhole(earlier + [plot], each => each, picks)
  } else {
    pigeonhole(picks, each => each, earlier)
  }
}

proof fn place_after_drops(key: SurveyKey, plots: [Plot], drops: [Drop], plot: Plot) {
  claim reserving.place(key, plots, plot)
    <= reserving.place(key, undropped(plots, drops), plot)
      + revision.dropped_count(plots, drops, plot.stratum)
}

proof fn same_plots_left(plots: [Plot], drops: [Drop], other_plots: [Plot], other_drops: [Drop]) {
  require is_permutation(plots, other_plots), is_permutation(drops, other_drops)
  claim is_permutation(undropped(plots, drops), undropped(other_plots, other_drops))
}

proof fn same_fit(
  key: SurveyKey,
  quota: Quota,
  plots: [Plot],
  drops: [Drop],
  other_plots: [Plot],
  other_drops: [Drop],
) {
  require is_permutation(plots, other_plots), is_permutation(drops, other_drops)
  claim revision.fit_quota(key, plots, quota, drops)
    == revision.fit_quota(key, other_plots, quota, other_drops)

  same_plots_left(plots, drops, other_plots, other_drops)
  prove revision.dropped_count(plots, drops, quota.stratum)
    == revision.dropped_count(other_plots, other_drops, quota.stratum)
  prove every plot in plots {
    reserving.place(key, undropped(plots, drops), plot)
      == reserving.place(key, undropped(other_plots, other_drops), plot)
  }
}

proof fn one_fewer_left(plots: [Plot], drops: [Drop], more: [Drop], drop: Drop, lost: Plot) {
  require more == drops + [drop],
    plots.has(lost),
    lost.id == drop.id,
    plots.all_distinct(plot => plot.id)
  claim undropped(plots, more) == undropped(plots, drops).filter(plot => plot != lost)

  lists.filter_twice(plots, plot => not is_dropped(drops, plot.id), plot => plot != lost)
}

proof fn one_plot_swapped(
  key: SurveyKey,
  plots: [Plot],
  fewer: [Plot],
  quotas: [Quota],
  quota: Quota,
  before: [Plot],
  after: [Plot],
  lost: Plot,
) {
  require plots.all_distinct(plot => plot.id), plots.has(lost), have_quotas(plots, quotas)
  require fewer == plots.filter(plot => plot != lost)
  require quotas.has(quota),
    quota.stratum == lost.stratum,
    reserving.place(key, fewer, lost) < quota.count
  require is_selection(key, plots, quotas, before), is_selection(key, fewer, quotas, after)
  claim swaps_one(before, after, lost)

  place_without(key, plots, fewer, lost, lost)
  chosen_by_place(key, plots, quota, before, lost)
  prove every plot in fewer {
    (if before.has(plot) { after.has(plot) })
      and (if after.has(plot) and plot.stratum != lost.stratum { before.has(plot) })
  } by {
    if quotas.first_where(each => each.stratum == plot.stratum) is some(own) {
      chosen_by_place(key, plots, own, before, plot)
      chosen_by_place(key, fewer, own, after, plot)
    }
  }

  one_comes_in(before, after, lost)
}

proof fn place_without(key: SurveyKey, plots: [Plot], fewer: [Plot], lost: Plot, plot: Plot) {
  require fewer == plots.filter(each => each != lost)
  claim reserving.place(key, fewer, plot) <= reserving.place(key, plots, plot)
  claim if plot == lost or plot.stratum != lost.stratum {
    reserving.place(key, fewer, plot) == reserving.place(key, plots, plot)
  }
}

// The stratum has as many plots as before, and has kept all but one of them.
proof fn one_comes_in(before: [Plot], after: [Plot], lost: Plot) {
  require before.all_distinct(plot => plot.id),
    after.all_distinct(plot => plot.id),
    before.has(lost)
  require every plot in before { after.has(plot) == (plot != lost) }
  require every plot in after { before.has(plot) or plot.stratum == lost.stratum }
  require before.count(plot => plot.stratum == lost.stratum)
    == after.count(plot => plot.stratum == lost.stratum)
  claim after.count(plot => not before.has(plot)) == 1

  were = before.filter(plot => plot.stratum == lost.stratum)
  stayed = after.filter(plot => plot.stratum == lost.stratum and before.has(plot))
  pigeonhole(stayed + [lost], plot => plot, were)
  pigeonhole(were, plot => plot, stayed + [lost])
  lists.count_splits(after, plot => plot.stratum == lost.stratum, plot => before.has(plot))
}
