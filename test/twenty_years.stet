// Loads twenty years of minutes from a real disk. One more heavy minute has to move the answer.

import grants
import io
import rainvault { Link }
import time

const minutes = 20 * 365 * 24 * 60

fn margin_with_heavy_minutes(folder: Path, heavy_minutes: Int) -> F64 {
  io.save_with("{folder}/quay.csv", durable: false, fill: write => {
    write("time,rate_mm_h\n")
    for minute in 0..minutes {
      usual = if minute % 100 == 0 { "0.5" } else { "0.0" }
      rate = if minute >= minutes - heavy_minutes { "42.1" } else { usual }
      write("{time.format(Moment.from_seconds(60 * minute))},{rate}\n")
    }
  })

  site = rainvault.load_site(grants.readable(folder), "quay")
  link = Link { length_km: 10.0, frequency_ghz: 20.0, polarization: :horizontal }
  site.margin(link, 99.99).decibels()
}

fn main() -> u8 {
  io.with_temp_folder(folder => {
    // 0.01% of the minutes is 1,051.2. The exact fades are 4.57 dB at 5 mm/h and 29.8 dB at 45.
    dry_db = margin_with_heavy_minutes(folder, 1_051)
    wet_db = margin_with_heavy_minutes(folder, 1_052)
    Console.print("{dry_db} dB, and then {wet_db} dB")
    if dry_db == 5.0 and wet_db == 30.0 { 0 } else { 1 }
  })
}
