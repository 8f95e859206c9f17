// The questions about a route, which is a list of links at sites that are already loaded.

part of rainvault

pub type HopNumber = route.HopNumber
pub type Plan = route.Plan
pub type RouteAvailability = route.RouteAvailability
pub type RouteRefusal = route.RouteRefusal

// A hop that's still to be planned. Its ceiling is the most margin that its radios can give.
pub data Hop { site: Site, link: Link, ceiling_db: F64? = none }

pub data HopWithMargin { site: Site, link: Link, margin_db: F64 }

pub fn Hop.with_margin(self, margin_db: F64) -> HopWithMargin {
  HopWithMargin { site: @site, link: @link, margin_db }
}

fn Hop.most_db(self) -> F64 { @ceiling_db else F64.infinity() }

// Returns the availability that a route has with these margins, from end to end and for each hop.
pub fn route_availability(hops: [HopWithMargin]) -> RouteAvailability fails RouteRefusal
    uses nothing {
  if not (1 <= hops.size <= route.max_hops) { fail :bad_hop_count }

  var answers = List<Availability>()
  for at, hop in hops {
    answer = hop.site.availability(hop.link, hop.margin_db) catch reason {
      fail :bad_hop(at + 1, reason)
    }

    answers.push(answer)
  }

  route.add_up(answers)
}

// Returns the margins with the least total that make a route available `target` percent of the
// time. A tie goes to the higher availability, and then to the smaller margin on the earlier hop.
pub fn plan_route(hops: [Hop], target: Percent) -> Plan fails RouteRefusal uses nothing {
  best = route_availability(hops.map(hop => hop.with_margin(hop.most_db()))).end_to_end
  if not (fade.min_percent <= target <= fade.max_percent) { fail :unsupported_target }

  menus = hops.map(hop => {
    planner.menu_for(bands.fade_curve(hop.site.climate, hop.link), hop.most_db())
  })

  choices = planner.best_plan(menus, route.outage_at(target)) else fail :out_of_reach(best)
  margins = choices.map(choice => choice.margin)
  planned = List.filled_by(hops.size, at => hops[at].with_margin(margins[at].decibels()))
  Plan { margins, availability: route_availability(planned) }
}
