// What a team publishes before the season: its plot list, and a quota for each stratum.

import siphash
import sorted/numbers
import ./names { NameFlaw }
import ./wording { counted, describe_in_name }

// Identifiers and names are compared byte for byte.
pub data Plot { id: Text, stratum: Text }

// How many plots to choose from a stratum, and how many more may stand in for any that are dropped.
pub data Quota { stratum: Text, count: Size, reserves: Size = 0 }

// Why a plot list and its quotas were rejected.
pub type PlanError =
  | bad_name(BadName)
  | repeated_stratum(Text)
  | repeated_plot(Text)
  | no_quota(Plot)
  | quota_too_large(Shortfall)
  | too_many_reserves(Shortfall)

// A name that a printed list wouldn't show in full, exactly as it was given.
pub data BadName { kind: NameKind, name: Text, flaw: NameFlaw }

// Whether a name is a plot's identifier, or a stratum's name on a plot or on a quota.
pub type NameKind = plot | stratum

// A stratum with fewer plots than its quota, or than its quota and its reserves together.
pub data Shortfall { quota: Quota, available: Size }

// An audit shows this to a reviewer too, so it's a LogLine, which escapes the team's names.
pub PlanError is Shown {
  fn text(self) -> LogLine {
    match self {
      :bad_name(BadName { kind, name, flaw }) => match kind {
        :plot => "plot {name} {describe_in_name(flaw)}"
        :stratum => "stratum {name} {describe_in_name(flaw)}"
      }
      :repeated_stratum(name) => "stratum {name} has more than one quota"
      :repeated_plot(id) => "plot {id} is listed more than once"
      :no_quota(plot) => "plot {plot.id} is in stratum {plot.stratum}, which has no quota"
      :quota_too_large(Shortfall { quota, available }) => {
        "stratum {quota.stratum} has a quota of {quota.count}, but only {counted(available, "plot")}"
      }
      :too_many_reserves(Shortfall { quota, available }) => {
        wanted: LogLine = "a quota of {quota.count} and {counted(quota.reserves, "reserve")}"
        "stratum {quota.stratum} has {wanted}, but only {counted(available, "plot")}"
      }
    }
  }
}

// Whether a selection can be made from this list with these quotas.
pub spec fn is_valid(plots: [Plot], quotas: [Quota]) -> Bool {
  has_good_names(plots, quotas)
    and plots.all_distinct(plot => plot.id)
    and quotas.all_distinct(quota => quota.stratum)
    and (every plot in plots {
      any quota in quotas { quota.stratum == plot.stratum }
    })
    and every quota in quotas {
      quota.count + quota.reserves <= plots.count(plot => plot.stratum == quota.stratum)
    }
}

// Whether every identifier and every stratum's name, on a plot or on a quota, is good.
pub spec fn has_good_names(plots: [Plot], quotas: [Quota]) -> Bool {
  (every plot in plots { names.is_good(plot.id) and names.is_good(plot.stratum) })
    and every quota in quotas { names.is_good(quota.stratum) }
}

// Whether the plan really has this fault, in the plot or the stratum that it names.
pub spec fn has_fault(plots: [Plot], quotas: [Quota], fault: PlanError) -> Bool {
  match fault {
    :bad_name(BadName { kind, name, flaw }) => {
      names.has_flaw(name, flaw) and match kind {
        :plot => any plot in plots { plot.id == name }
        :stratum => {
          (any plot in plots { plot.stratum == name })
            or any quota in quotas { quota.stratum == name }
        }
      }
    }
    :repeated_stratum(name) => quotas.count(quota => quota.stratum == name) > 1
    :repeated_plot(id) => plots.count(plot => plot.id == id) > 1
    :no_quota(plot) => plots.has(plot) and every quota in quotas { quota.stratum != plot.stratum }
    :quota_too_large(Shortfall { quota, available }) => {
      quotas.has(quota)
        and available == plots.count(plot => plot.stratum == quota.stratum)
        and quota.count > available
    }
    :too_many_reserves(Shortfall { quota, available }) => {
      quotas.has(quota)
        and available == plots.count(plot => plot.stratum == quota.stratum)
        and quota.count <= available < quota.count + quota.reserves
    }
  }
}

// Whether `ids` are the identifiers of the stratum's plots, in the order of the list.
pub spec fn lists_stratum(ids: [Str], plots: [Plot], stratum: Str) -> Bool {
  ids == plots.filter(plot => plot.stratum == stratum).map(plot => plot.id[..])
}

pub proof fn stratum_is_distinct(ids: [Str], plots: [Plot], stratum: Str) {
  require lists_stratum(ids, plots, stratum), plots.all_distinct(plot => plot.id)
  claim ids.all_distinct(id => id)
}

// Whether `groups` has the identifiers in each quota's stratum.
pub spec fn lists_strata(groups: [List<Str>], plots: [Plot], quotas: [Quota]) -> Bool {
  groups.size == quotas.size
    and every at, quota in quotas { lists_stratum(groups[at], plots, quota.stratum) }
}

// Whether it also has enough of them to fill each quota.
pub spec fn can_fill(groups: [List<Str>], plots: [Plot], quotas: [Quota]) -> Bool {
  lists_strata(groups, plots, quotas)
    and every at, quota in quotas { quota.count <= groups[at].size }
}

// Every result lists its strata in this order.
pub fn in_name_order(quotas: [Quota]) -> List<Quota> {
  // Without this, proving that a plan has the same faults in either order takes a long search.
  claim is_permutation(result, quotas)

  quotas.sorted_by(quota => quota.stratum[..])
}

// Checks the whole plan, and returns the identifiers in each quota's stratum.
pub fn ids_by_stratum(plots: [Plot], quotas: [Quota]) -> List<List<Str>> fails PlanError {
  claim succeeds == is_valid(plots, quotas)
  claim if fails fault { has_fault(plots, quotas, fault) }
  claim (fails :bad_name(_)) == not has_good_names(plots, quotas)
  claim if succeeds { lists_strata(result, plots, quotas) }

  // This comes first, since a bad name is often the cause of the other faults.
  check_names(plots, quotas)
  positions = stratum_positions(quotas)
  if repeated_id(plots) is some(id) { fail :repeated_plot(id) }

  var groups = List.filled(quotas.size, List<Str>())
  for done, plot in plots {
    invariant groups.size == quotas.size
    invariant every at, quota in quotas { lists_stratum(groups[at], plots[..done], quota.stratum) }

    position = positions.get(plot.stratum) else fail :no_quota(plot)
    groups[position].push(plot.id)
  }

  for at, quota in quotas {
    available = groups[at].size
    if quota.count > available { fail :quota_too_large(Shortfall { quota, available }) }
    if quota.count + quota.reserves > available {
      fail :too_many_reserves(Shortfall { quota, available })
    }
  }

  groups
}

fn check_names(plots: [Plot], quotas: [Quota]) fails PlanError {
  claim succeeds == has_good_names(plots, quotas)
  claim if fails fault { fault is :bad_name(_) and has_fault(plots, quotas, fault) }

  for plot in plots {
    check_name(:plot, plot.id)
    check_name(:stratum, plot.stratum)
  }

  for quota in quotas { check_name(:stratum, quota.stratum) }
}

fn check_name(kind: NameKind, name: Str) fails PlanError {
  if names.find_flaw(name) is some(flaw) { fail :bad_name(BadName { kind, name, flaw }) }
}

// Maps each stratum's name to the position of its quota.
fn stratum_positions(quotas: [Quota]) -> Map<Str, Size> fails PlanError {
  claim succeeds == quotas.all_distinct(quota => quota.stratum)
  claim if fails fault {
    fault is :repeated_stratum(name) and quotas.count(quota => quota.stratum == name) > 1
  }

  claim if succeeds {
    every at, quota in quotas { result.get(quota.stratum) == at }
  }

  claim if succeeds {
    every name, at in result { at < quotas.size and quotas[at].stratum == name }
  }

  var positions = Map<Str, Size>()
  for at, quota in quotas {
    invariant every i in 0..at { positions.get(quotas[i].stratum) == i }
    invariant every name, i in positions { i < at and quotas[i].stratum == name }

    if positions.put(quota.stratum, at) is not none { fail :repeated_stratum(quota.stratum) }
  }

  positions
}

// Returns the first identifier that's listed for a second time.
fn repeated_id(plots: [Plot]) -> Str? {
  claim (result is none) == plots.all_distinct(plot => plot.id)
  claim if result is some(id) { plots.count(plot => plot.id == id) > 1 }

  if hashes_all_differ(plots) { return none }

  var seen = Set<Str>()
  for at, plot in plots {
    invariant every id in seen { plots[..at].count(each => each.id == id) > 0 }

    if not seen.add(plot.id) { return plot.id }
  }

  none
}

// A quick way to rule out repeats, since sorting hashes takes much less time and memory than
// filling a Set does. The hash needs no secret key, because a collision only costs that slower
// search.
fn hashes_all_differ(plots: [Plot]) -> Bool {
  claim if result { plots.all_distinct(plot => plot.id) }

  var hashes = plots.map(plot => siphash.siphash13([0; 16], 0, plot.id.bytes))
  spec unsorted = hashes
  numbers.sort_u64s(edit hashes)
  proof permutation_distinct(hashes, unsorted, hash => hash)
  prove if every i in 1..hashes.size { hashes[i - 1] < hashes[i] } {
    hashes.all_distinct(hash => hash)
  }

  every i in 1..hashes.size { hashes[i - 1] < hashes[i] }
}
