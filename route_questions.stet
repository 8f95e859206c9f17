// The questions about a route, which is a list of links at sites that are already loaded.

part of rainvault

pub type HopNumber = route.HopNumber
pub type RouteAvailability = route.RouteAvailability
pub type RouteRefusal = route.RouteRefusal

pub data HopWithMargin { site: Site, link: Link, margin_db: F64 }

// Returns the availability that a route has with these margins, from end to end and for each hop.
pub fn route_availability(hops: [HopWithMargin]) -> RouteAvailability fails RouteRefusal
    uses nothing {
  if not (1 <= hops.size <= route.max_hops) { fail :bad_hop_count }

  var answers = List<Availability>()
  for at, hop in hops {
    answer = hop.site.availability(hop.link, hop.margin_db) catch reason {
      fail :bad_hop(at + 1, reason)
    }

    answers.push(answer)
  }

  route.add_up(answers)
}
