// Adds up the outages of a route's hops, as if no two of them ever faded together.

import ./availability { Availability }
import ./fade { Covered, Percent, min_percent }
import ./link { Refusal }
import ./margin { Margin }

pub const max_hops = 50

// Hops are numbered from 1.
pub type HopNumber = Int where 1 <= it <= max_hops

// A year of 365.25 days.
const minutes_per_year = 525_960

// A share of the time, in steps of 0.0001%, that the method covers.
pub type Outage = Int where 10 <= it <= 10_000

const all_the_time = 1_000_000

pub fn outage_at(percent: Covered) -> Outage { all_the_time - percent.units }

pub type RouteAvailability {
  pub readonly end_to_end: Availability,
  // This is none if the route is below 99%.
  pub readonly outage_minutes_per_year: Int?,
  // In the route's order, so hop 1 is at index 0.
  pub readonly hops: List<Availability>,
  pub readonly weakest_hop: HopNumber,
}
  claim match @end_to_end {
    :below_99 => total_outage(@hops) > 10_000 and @outage_minutes_per_year is none
    :at_least(percent) => percent.units == 1_000_000 - total_outage(@hops)
      and @outage_minutes_per_year is some(minutes)
      and (minutes - 1) * 1_000_000 < total_outage(@hops) * 525_960 <= minutes * 1_000_000
  }
  claim @weakest_hop <= @hops.size
  claim every hop in @hops { outage_of(hop) <= outage_of(@hops[@weakest_hop - 1]) }
  claim every at in 0..@weakest_hop - 1 {
    outage_of(@hops[at]) < outage_of(@hops[@weakest_hop - 1])
  }
  // A route is never more available than any of its hops.
  claim if @end_to_end is :at_least(percent) {
    every hop in @hops { hop.reaches(percent) }
  }

// In steps of 0.0001%. All that's known of a hop below 99% is that its outage is over 1%.
pub spec fn outage_of(hop: Availability) -> Int {
  match hop {
    :below_99 => 10_001
    :at_least(percent) => 1_000_000 - percent.units
  }
}

pub spec fn total_outage(hops: [Availability]) -> Int { hops.sum(hop => outage_of(hop)) }

RouteAvailability is Shown {
  fn text(self) -> Text {
    var text = "route: {@end_to_end}"
    if @outage_minutes_per_year is some(minutes) {
      text.add(", with an outage of at most {minutes.with_commas()} minutes a year")
    }

    for at, hop in @hops {
      text.add("\nhop {at + 1}: {hop}")
      if at + 1 == @weakest_hop { text.add(" (weakest)") }
    }

    text
  }
}

pub data Plan {
  // In the route's order, so hop 1's is at index 0.
  margins: List<Margin>,
  availability: RouteAvailability,
}

Plan is Shown {
  fn text(self) -> Text {
    "margins: {@margins.map(each => "{each}").join(", ")}\n{@availability}"
  }
}

pub type RouteRefusal =
  | bad_hop_count
  | bad_hop(HopNumber, Refusal)
  | unsupported_target
  // This holds the route's best availability within its ceilings.
  | out_of_reach(Availability)

RouteRefusal is Shown {
  fn text(self) -> Text {
    match self {
      :bad_hop_count => "a route has to have from 1 to {max_hops} hops"
      :bad_hop(number, reason) => "hop {number}: {reason}"
      :unsupported_target => "{Refusal.unsupported_target}"
      :out_of_reach(best) => "the target is out of reach, and the route's best is {best}"
    }
  }
}

// Returns the answer for a route whose hops have these availabilities.
pub fn add_up(take hops: List<Availability>) -> RouteAvailability {
  require 1 <= hops.size <= max_hops

  claim result.hops == old hops

  weakest_at = hops.find_min_by(hop => units_of(hop)) else panic("a route has a hop")
  outage = Outage.of(hops.sum(hop => all_the_time - units_of(hop)))
  RouteAvailability {
    end_to_end: if outage is some(total) {
      :at_least(Percent.units(all_the_time - total))
    } else {
      :below_99
    },
    outage_minutes_per_year: outage.map(total => (total * minutes_per_year).ceil_div(all_the_time)),
    hops,
    weakest_hop: weakest_at + 1,
  }
}

// The share of the time that a hop is promised, in steps of 0.0001%. Below 99% that's none of it,
// so such hops tie, and put their route below 99% too.
fn units_of(hop: Availability) -> Int {
  match hop {
    :below_99 => 0
    :at_least(percent) => percent.units
  }
}
