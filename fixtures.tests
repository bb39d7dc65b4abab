// The keys, plans and drops that the tests share.

import ./keys { SurveyKey }
import ./plan { Plot, Quota }
import ./revision { Drop }

pub const known_key = SurveyKey { bytes: [0, 1, 2, 3, 4, 5, 6, 7, 8, 9, 10, 11, 12, 13, 14, 15] }
pub const zero_key = SurveyKey { bytes: [0; 16] }

// These have the same rank under the known key. They were found by a search for a collision.
pub const tied_first = "hcohgiapdppepgkh"
pub const tied_second = "igpemdgdnfleooml"

pub data Plan { plots: List<Plot>, quotas: List<Quota> }

pub fn stratum_plan(stratum: Str, ids: [Str], count: Size, reserves: Size = 0) -> Plan {
  Plan { plots: ids.map(id => Plot { id, stratum }), quotas: [Quota { stratum, count, reserves }] }
}

pub fn wetland_plan(ids: [Str], count: Size, reserves: Size = 0) -> Plan {
  stratum_plan("wetland", ids, count, reserves)
}

pub fn Plan.beside(self, other: Plan) -> Plan {
  Plan { plots: @plots + other.plots, quotas: @quotas + other.quotas }
}

// Under the known key, these rank W2, W1, W4, W5, W6, W3.
pub fn six_plots(count: Size = 2, reserves: Size = 3) -> Plan {
  wetland_plan(["W1", "W2", "W3", "W4", "W5", "W6"], count, reserves)
}

// The six plots, and a slope that ranks S4, S2, S1, S3 under the known key.
pub fn season(count: Size = 2, reserves: Size = 3) -> Plan {
  six_plots(count, reserves).beside(stratum_plan("slope", ["S1", "S2", "S3", "S4"], 1, 1))
}

const strata: List<Text> = ["wetland", "slope", "meadow"]

// Makes a valid plan, with a plot for each number. About `shares` / 255 of each stratum is wanted,
// and about `spares` / 255 of its other plots are reserves.
pub fn plan_of(numbers: [u8], shares: [u8; 3], spares: [u8; 3] = [0; 3]) -> Plan {
  var plots = List<Plot>(), quotas = List<Quota>()
  for at, number in numbers {
    plots.push(Plot { id: "{number}/{at}", stratum: strata[number % 3] })
  }

  for at, stratum in strata {
    size = plots.count(plot => plot.stratum == stratum)
    count = (size * shares[at]).ceil_div(255)
    quotas.push(Quota { stratum, count, reserves: ((size - count) * spares[at]).ceil_div(255) })
  }

  Plan { plots, quotas }
}

pub fn ids_of(plots: [Plot]) -> List<Text> { plots.map(plot => plot.id) }

pub fn flooded(ids: [Str]) -> List<Drop> { ids.map(id => Drop { id, reason: "flooded" }) }

// Each drop has a reason of its own, so that a mix-up shows.
pub fn drops_of(lost: [Plot]) -> List<Drop> {
  lost.map(plot => Drop { id: plot.id, reason: "no path to {plot.id}" })
}
