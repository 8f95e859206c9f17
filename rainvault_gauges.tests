// How a site's gauge, which is judged by its lightest rain, changes its answers.

import system { FakeDisk }
import ./rainvault { Percent }
import ./samples { link_a, stormy_year, with_rate }
import ./sites { expect_refusal, site_from, usual_margin_db }

with Fs, Disk, FileInfo, FileControl = FakeDisk.new()

test "a coarse gauge's site is answered for the top of a wide band" {
  (light, storm, margin_db, availability) = each(
    ("2", "36", 17.0, Percent(99.997)),
    ("12", "36", 20.5, 99.9945),
    ("12", "48", 20.5, 99.9945),
    ("2.1", "36", 20.5, 99.9945),
    ("16", "36", 24.0, 99.9911),
    ("2", "48", 20.5, 99.9945),
    ("15.24", "60.96", 24.0, 99.9911),
    ("15.24", "76.2", 34.0, 99.9776),
    ("12", "60", 31.5, 99.982),
  )
  site = site_from(stormy_year(light, storm))
  expect site.margin(link_a, 99.99).decibels() == margin_db
  expect site.availability(link_a, 25.0) == :at_least(availability)
}

test "one tip of a bucket and two get the same margin" {
  expect usual_margin_db(stormy_year("12", each("12", "24"))) == 11.5
}

test "a 0.01 inch or 0.25 mm bucket's rates share their margins, from one tip up" {
  (light, storms, margin_db) = each(
    ("15.24", ["15.24", "30.48"], 15.5),
    ("15.24", ["45.72", "60.96"], 24.0),
    ("15.24", ["76.2", "91.44"], 34.0),
    ("15.24", ["106.68", "137.16"], 48.0),
    ("15.24", ["152.4", "167.64"], 57.0),
    ("15", ["15", "30"], 15.5),
  )
  for storm in storms {
    expect usual_margin_db(stormy_year(light, storm)) == margin_db
  }
}

test "the first wide bands change just above a lightest rain of 12 mm/h" {
  expect usual_margin_db(stormy_year("12", "24")) == 11.5
  expect usual_margin_db(stormy_year("12.1", "24")) == 15.5
}

test "one stray minute that's lighter than a tip gives a bucket narrower bands" {
  (stray, margin_db) = each(("0", 15.5), ("12", 11.5), ("2", 9.5))
  bucket = with_rate(stormy_year("15.24", "15.24"), stray, minute => minute == 1)
  expect usual_margin_db(bucket) == margin_db
}

test "records with no light rain are refused, with the same error whatever they hold" {
  (light, storm) = each(("16.1", "36"), ("30", "60"), ("0", "0"))
  expect_refusal(stormy_year(light, storm), :no_light_rain, "the records hold no light rain")
}
