// Plans routes of 50 hops in a built program, for the loosest target, which takes the most work.

import grants
import io
import rainvault { Hop, Link, Site }
import time

fn site_with_storm(folder: Path, storm: Str) -> Site {
  io.save_with("{folder}/quay.csv", durable: false, fill: write => {
    write("time,rate_mm_h\n")
    for minute in 0..365 * 24 * 60 {
      rate = if minute == 0 { "2" } else if minute <= 60 { storm } else { "0" }
      write("{time.format(Moment.from_seconds(60 * minute))},{rate}\n")
    }
  })

  rainvault.load_site(grants.readable(folder), "quay")
}

// Returns whether the plan for 99% came in time, with every margin in the range that's expected.
fn plans_well(site: Site, link: Link, low_db: F64, high_db: F64, limit: Duration) -> Bool {
  hops = List.filled_by(50, at => {
    Hop { site, link: Link { ..link, length_km: link.length_km - 0.01 * F64(at) } }
  })

  start = Clock.monotonic()
  plan = rainvault.plan_route(hops, 99)
  took = Clock.monotonic() - start
  Console.print("hop 1 has {plan.margins[0]}, for {plan.availability.end_to_end}, in {took}")
  took <= limit
    and plan.availability.end_to_end.reaches(99)
    and plan.margins.all(margin => low_db <= margin.decibels() < high_db)
}

fn main() -> u8 {
  io.with_temp_folder(folder => {
    // The first should take under a second. The limits leave room for a slow or busy machine.
    just_under_100_db = Link { length_km: 16.0, frequency_ghz: 38.0, polarization: :horizontal }
    deep_fade = Link { length_km: 60.0, frequency_ghz: 20.0, polarization: :horizontal }
    deeper_fade = Link { ..deep_fade, frequency_ghz: 40.0 }
    top_band = site_with_storm(folder, "2500")
    is_good = plans_well(site_with_storm(folder, "70"), just_under_100_db, 85.0, 100.0, 5s)
      and plans_well(top_band, deep_fade, 1000.0, 3000.0, 60s)
      and plans_well(top_band, deeper_fade, 1000.0, 3000.0, 60s)
    if is_good { 0 } else { 1 }
  })
}
