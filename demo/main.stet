// Prints what one link would need at each site in a folder of records.

import error
import grants
import rainvault { Link, Percent }

fn main() -> u8 {
  [folder_name] = Env.args() else {
    Log.line("usage: demo FOLDER")
    return 2
  }

  folder = grants.readable("{folder_name}")
  link = Link { length_km: 8.0, frequency_ghz: 18.0, polarization: :vertical }
  targets: List<Percent> = [99.9, 99.99, 99.999]
  for name in rainvault.site_names(folder) {
    site = rainvault.load_site(folder, name)
    Console.print("{error.printable(site.name, Int.max_value())}, 8 km at 18 GHz, vertical")
    for target in targets {
      Console.print("  {target.text().without_trailing_zeros()}% needs {site.margin(link, target)}")
    }

    Console.print("  25 dB gives {site.availability(link, 25.0)}")
  }

  0
}
