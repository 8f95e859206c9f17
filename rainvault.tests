import system { FakeDisk }
import ./fade { FadeCurve }
import ./method
import ./samples { file_of, header, link_a, row, start_of, stormy_year, with_rate, year_of }
import ./sites { expect_refusal, load, load_error, put, site_from, usual_margin_db }

with Fs, Disk, FileInfo, FileControl = FakeDisk.new()

test "each visible CSV file is a site" {
  for name in ["b.csv", "a-2.csv", "a.csv", "LICENSE.txt", "._a.csv", ".csv", "old.csv/c.csv"] {
    put(name, "")
  }

  expect site_names(grants.fake_folder().readable) == ["a", "a-2", "b"]
}

test "a site is loaded by its name, whatever the other files hold" {
  put("São Paulo.csv", year_of(["99", "42"]))
  put("broken.csv", "?")
  expect load("São Paulo").name == "São Paulo"
}

test "a name that isn't a file in the folder is unknown" {
  put("old/quay.csv", file_of([]))
  name = each("quay", "old/quay", "../quay", "")
  expect load_error(name) == LoadError { site: name, problem: :unknown_site }
}

test "a file that can't be read isn't taken for a missing one" {
  put("quay.csv", file_of([]))
  Fs.denied.push("quay.csv")
  expect load_error("quay").problem == :unreadable(:denied)
}

test "a control character in a file's name is escaped in the error's text" {
  name = "quay\u{1b}c"
  shown = `quay\u{1b}c`
  expect "{load_error(name)}" == "there are no records for the site {shown}"

  put("{name}.csv", header + "soon,0\n")
  expect site_names(grants.fake_folder().readable) == [name]
  expect load_error(name).site == name
  expect "{load_error(name)}".starts_with("the records for the site {shown} are invalid: ")

  Fs.denied.push("{name}.csv")
  expect "{load_error(name)}".starts_with("can't read the records for the site {shown}: ")
}

test "an error says where the fault is, and is the same whatever the rates are" {
  rate = each("0", "73.25", "118")
  (bad_row, fault, message) = each<(Text, Fault, Text)>(
    ("{rate},{rate}\n", :bad_time(4, none), "the time on line 4 isn't an RFC 3339 timestamp"),
    (row(2, "{rate}mm"), :bad_rate(4), "the rain rate on line 4 isn't a possible number of mm/h"),
    (row(2, "\"{rate}"), :not_csv(4), "line 4 isn't a CSV row with one cell for each column"),
    (
      row(1, rate),
      :out_of_step(4, "2025-01-01T00:01:00.000Z"),
      `the time on line 4 ("2025-01-01T00:01:00.000Z") `
        + "isn't one or more whole minutes after the last",
    ),
    (row(2, rate), :short_month(1), "fewer than 28,800 minutes were measured in January"),
  )
  expect_refusal(file_of([rate, rate], 2) + bad_row, fault, message)
}

const first_row = "2025-01-01T00:00:00Z,0\n"
const hidden_time_message = "the time on line 2 isn't an RFC 3339 timestamp"

test "a time that isn't a timestamp is shown as the file writes it" {
  (rows, line, shown) = each(
    ("2025-01-01T00:00:00,0", 2, "2025-01-01T00:00:00"),
    ("{first_row}01/01/2025 00:01,0", 3, "01/01/2025 00:01"),
    (`" 2025-02-30T00:00:00Z ",0`, 2, "2025-02-30T00:00:00Z"),
    ("{first_row}time,rate_mm_h", 3, "time"),
    ("the first of January at midnight exactly,0", 2, "the first of January at midnight exactly"),
    (" {"é".repeat(40)}\t,0", 2, "é".repeat(40)),
    (`"noon,  ""local""",0`, 2, `noon,  "local"`),
    ("1735689600,73.25", 2, "1735689600"),
  )
  message = "the time on line {line} (\"{shown}\") isn't an RFC 3339 timestamp"
  expect_refusal("{header}{rows}\n", :bad_time(line, shown), message)
}

test "a time that's out of step is shown in its own zone" {
  shown = "2025-01-01T01:00:00+01:00"
  message = "the time on line 3 (\"{shown}\") isn't one or more whole minutes after the last"
  expect_refusal("{header}{first_row}{shown},0\n", :out_of_step(3, shown), message)
}

test "a time that's empty or over 40 characters isn't shown" {
  cell = each("the second of January at midnight exactly", "", `"  "`)
  expect_refusal("{header}{cell},0\n", :bad_time(2, none), hidden_time_message)
}

test "a harmless time isn't shown if part of it could be a rate" {
  expect_refusal("{header}20250101 0001,0\n", :bad_time(2, none), hidden_time_message)
}

test "a time with a control character isn't shown" {
  cell = each("\u{1b}c", "\"x\rall is well\"", "a\u{202e}b")
  expect_refusal("{header}{cell},0\n", :bad_time(2, none), hidden_time_message)
}

test "a control character that's trimmed off doesn't hide a time" {
  message = `the time on line 2 ("soon") isn't an RFC 3339 timestamp`
  expect_refusal("{header}soon\t,0\n", :bad_time(2, "soon"), message)
}

test "a long time that's out of step isn't shown either" {
  rows = "{first_row}2025-01-01T00:00:00.{"0".repeat(20)}Z,0"
  message = "the time on line 3 isn't one or more whole minutes after the last"
  expect_refusal("{header}{rows}\n", :out_of_step(3, none), message)
}

test "a bad rate's error shows no time" {
  message = "the rain rate on line 2 isn't a possible number of mm/h"
  expect_refusal("{header}2025-01-01T00:00:00Z,NA\n", :bad_rate(2), message)
}

test "a rate in the time's cell isn't shown" {
  rate = each("0", "73.25", "118", "2500")
  bad_row = each(
    "{rate},2025-01-01T00:00:00Z",
    "{rate} mm/h,2025-01-01T00:00:00Z",
    "2025-01-01T00:00:00Z;{rate.cut('.').0},25",
    "2025-01-01T00:00:00Z\t{rate},",
    "\"2025-01-01T00:00:00Z,{rate}\",",
    "{rate}2025-01-01T00:00:00Z,0",
  )
  expect_refusal("{header}{bad_row}\n", :bad_time(2, none), hidden_time_message)
}

test "an error about a whole file is the same whatever the rates are" {
  rate = each("0", "73.25", "118")
  expect "{load_error("quay")}" == "there are no records for the site quay"

  columns_message = "the first line has to name the columns time and rate_mm_h, once each"
  expect_refusal("time,rain\n" + row(0, rate), :missing_column, columns_message)
  expect_refusal(file_of([rate], 1) + row(5, rate), :not_every_minute, long_steps_message)
}

test "a read that fails partway never gives a site or a verdict from part of its records" {
  put("quay.csv", file_of([], 12_000) + "the last line is bad")
  simulate(() => {
    expect load_error("quay").problem is :unreadable(_) | :invalid(:not_csv(12_002))
  })
}

fn site_with(wet: [Str]) -> Site { site_from(year_of(wet)) }

const short_month_message = "fewer than 28,800 minutes were measured in "
const long_steps_message = "most rates are more than a minute apart"
const long_stretch_message = "the rates are more than a minute apart for a long stretch from line "

test "part of a year is refused, by the first month that it lacks" {
  whole = stormy_year("2", "36")
  expect usual_margin_db(whole) == 17.0

  for (text, month, name) in [
    (stormy_year("2", "36", minutes: start_of(4)), 4, "April"),
    (with_rate(whole, "", minute => start_of(7) <= minute < start_of(8)), 7, "July"),
    (stormy_year("2", "36", minutes: 10_080), 1, "January"),
    (Text(header), 1, "January"),
    (file_of([], start_of(4)), 4, "April"),
  ] {
    expect_refusal(text, :short_month(month), short_month_message + name)
  }
}

// A year in which only February's first minutes are measured, as many as this.
fn with_short_february(minutes: Int) -> Text {
  (first_blank, march) = (start_of(2) + minutes, start_of(3))
  with_rate(stormy_year("2", "36"), "", minute => first_blank <= minute < march)
}

test "a month needs 28,800 minutes, which go by UTC and add up over the years" {
  expect usual_margin_db(with_short_february(28_800)) == 17.0

  one_short = with_short_february(28_799)
  message = short_month_message + "February"
  expect_refusal(one_short, :short_month(2), message)
  expect usual_margin_db(one_short + "2026-03-01T00:30:00+01:00,0\n") == 17.0
  expect_refusal(one_short + "2026-02-28T23:30:00-01:00,0\n", :short_month(2), message)
}

// The usual year, in which only every fifth minute is measured for this many steps from 1 March.
fn with_five_minute_steps(steps: Int, has_blank_rows: Bool) -> Text {
  var text = ""
  for index, line in stormy_year("1", "80").lines() {
    minute = index - 1
    if minute % 5 == 0 or not (start_of(3) < minute < start_of(3) + 5 * steps) {
      text.add("{line}\n")
    } else if has_blank_rows {
      text.add(row(minute, ""))
    }
  }

  text
}

test "60 long steps in a row are refused, and 59 aren't" {
  has_blank_rows = each(false, true)
  expect usual_margin_db(with_five_minute_steps(59, has_blank_rows)) == 31.5
  stretched = with_five_minute_steps(60, has_blank_rows)
  expect_refusal(stretched, :long_stretch(84_962), long_stretch_message + "84962")
}

// The usual year, in which only 00:00 is measured on 1 March, and then only every fifth minute for
// this many steps from 00:00 on 2 March.
fn with_outage_and_five_minute_steps(steps: Int) -> Text {
  second_day = start_of(3) + samples.minutes_per_day
  with_rate(stormy_year("1", "80"), "", minute => {
    start_of(3) < minute < second_day + 5 * steps and (minute < second_day or minute % 5 != 0)
  })
}

test "an outage is one long step, so it can begin a long stretch" {
  expect usual_margin_db(with_outage_and_five_minute_steps(58)) == 31.5
  stretched = with_outage_and_five_minute_steps(59)
  expect_refusal(stretched, :long_stretch(84_962), long_stretch_message + "84962")
}

test "a storm that's blank or filled in with zeros isn't noticed, though a blank month is" {
  usual = stormy_year("1", "80")
  (july, august) = (start_of(7), start_of(8))
  expect usual_margin_db(usual) == 31.5
  expect usual_margin_db(with_rate(usual, "", minute => july <= minute < july + 60)) == 3.5
  expect usual_margin_db(with_rate(usual, "0", minute => july <= minute < august)) == 3.5

  blank_july = with_rate(usual, "", minute => july <= minute < august)
  expect_refusal(blank_july, :short_month(7), short_month_message + "July")
}

test "a year of five-minute records is refused, even after one of one-minute records" {
  var next_year = ""
  for minute in 0..samples.minutes_per_year by 5 {
    next_year.add(row(samples.minutes_per_year + minute, "0"))
  }

  both_years = stormy_year("1", "80") + next_year
  expect_refusal(both_years, :long_stretch(525_602), long_stretch_message + "525602")
  expect_refusal(header + next_year, :not_every_minute, long_steps_message)
}

fn link_of(length_km: F64, frequency_ghz: F64 = 20.0) -> Link {
  Link { length_km, frequency_ghz, polarization: :horizontal }
}

test "a coarse gauge's site is answered for the top of a wide band" {
  (light, storm, margin_db, availability) = each(
    ("2", "36", 17.0, Percent(99.997)),
    ("12", "36", 20.5, 99.9945),
    ("12", "48", 20.5, 99.9945),
    ("2.1", "36", 20.5, 99.9945),
    ("16", "36", 24.0, 99.9911),
    ("2", "48", 20.5, 99.9945),
    ("15.24", "60.96", 24.0, 99.9911),
    ("15.24", "76.2", 34.0, 99.9776),
    ("12", "60", 31.5, 99.982),
  )
  site = site_from(stormy_year(light, storm))
  expect site.margin(link_a, 99.99).decibels() == margin_db
  expect site.availability(link_a, 25.0) == :at_least(availability)
}

test "one tip of a bucket and two get the same margin" {
  expect usual_margin_db(stormy_year("12", each("12", "24"))) == 11.5
}

test "a 0.01 inch or 0.25 mm bucket's rates share their margins, from one tip up" {
  (light, storms, margin_db) = each(
    ("15.24", ["15.24", "30.48"], 15.5),
    ("15.24", ["45.72", "60.96"], 24.0),
    ("15.24", ["76.2", "91.44"], 34.0),
    ("15.24", ["106.68", "137.16"], 48.0),
    ("15.24", ["152.4", "167.64"], 57.0),
    ("15", ["15", "30"], 15.5),
  )
  for storm in storms {
    expect usual_margin_db(stormy_year(light, storm)) == margin_db
  }
}

test "the first wide bands change just above a lightest rain of 12 mm/h" {
  expect usual_margin_db(stormy_year("12", "24")) == 11.5
  expect usual_margin_db(stormy_year("12.1", "24")) == 15.5
}

test "one stray minute that's lighter than a tip gives a bucket narrower bands" {
  (stray, margin_db) = each(("0", 15.5), ("12", 11.5), ("2", 9.5))
  bucket = with_rate(stormy_year("15.24", "15.24"), stray, minute => minute == 1)
  expect usual_margin_db(bucket) == margin_db
}

test "records with no light rain are refused, with the same error whatever they hold" {
  (light, storm) = each(("16.1", "36"), ("30", "60"), ("0", "0"))
  expect_refusal(stormy_year(light, storm), :no_light_rain, "the records hold no light rain")
}

// At the band's top of 45 mm/h, the exact fades are 29.8 dB at 99.99%, 40.1 dB at 99.9959% and 58.6
// dB at 99.999%.
test "a site answers both kinds of question" {
  site = site_with(["99", "42.1"])
  expect site.margin(link_of(10.0), 99.99).decibels() == 30.0
  expect site.margin(link_of(10.0), 99.999).decibels() == 59.0
  expect site.availability(link_of(10.0), 40.0) == :at_least(99.9958)
  expect site.availability(link_of(10.0), 2.0) == :below_99
}

// The exact fades are 2.66 dB at 99% when vertical, and when circular 2.91 dB at 99%, 41.8 dB at
// 99.9974% and 42.3 dB at 99.9975%.
test "vertical and circular links get their own answers, small ones included" {
  site = site_with(["99", "42.1"])
  vertical = Link { ..link_of(10.0), polarization: :vertical }
  circular = Link { ..link_of(10.0), polarization: :circular }
  expect site.margin(vertical, 99).decibels() == 3.0
  expect site.margin(Link { ..vertical, length_km: 0.01 }, 99).decibels() == 0.5
  expect site.availability(circular, 42.4) == :at_least(99.9974)
  expect site.availability(circular, 3.0).reaches(99)
  expect site.availability(circular, 2.99) == :below_99
}

test "a bad question is refused with its reason" {
  site = site_with([])
  expect site.margin(link_of(0.0), 99.99) fails :bad_length
  expect site.availability(link_of(-1.0), 30.0) fails :bad_length
  expect site.margin(link_of(10.0, 0.9), 99.99) fails :unsupported_frequency
  expect site.availability(link_of(10.0, 101.0), 30.0) fails :unsupported_frequency
  expect site.margin(link_of(10.0), each(0.9999, 98.9999, 99.9991, 100)) fails :unsupported_target
  expect site.availability(link_of(10.0), 0.0 / 0.0) fails :bad_margin
  expect site.margin(link_of(F64.max_value()), 99.99) fails :bad_length
}

test "a path over 60 km is refused" {
  light_site = site_with(["20", "20"])
  expect light_site.margin(link_of(60.0, 18.0), 99.999).decibels() == 62.5
  site = site_from(stormy_year("2", "36"))
  expect site.margin(Link { ..link_a, length_km: 60.0 }, 99.99).decibels() == 49.0

  for length_km in [60.001, 100.0, 8000.0] {
    expect light_site.margin(link_of(length_km, 18.0), 99.999) fails :bad_length
    expect site.margin(Link { ..link_a, length_km }, 99.99) fails :bad_length
    expect site.availability(Link { ..link_a, length_km }, 25.0) fails :bad_length
  }
}

// The method itself dips a little before 60 km, most of all in light rain.
test "no path gets a much smaller margin than a shorter one" {
  rate = each("5", "20", "45", "150", "2500")
  site = site_with([rate, rate])
  for polarization in Polarization.all {
    for frequency_ghz in [1.0, 3.0, 8.0, 11.0, 15.0, 18.0, 23.0, 38.0, 100.0] {
      var most_db = 0.0
      for length_km in 1..=300 {
        path = Link { length_km: F64(length_km), frequency_ghz, polarization }
        margin_db = site.margin(path, 99.999).decibels() catch :bad_length { continue }
        expect margin_db >= most_db - 1.5
        most_db = max(most_db, margin_db)
      }
    }
  }
}

test "every link from the shortest to the longest has a margin" {
  site = site_with(each(["0", "0"], ["2500", "2500"]))
  for length_km in [5e-324, 1e-9, 1.0, 60.0] {
    for frequency_ghz in 1..=100 {
      expect site.margin(link_of(length_km, F64(frequency_ghz)), 99.999) succeeds
    }
  }
}

test "no answer is more hopeful than the site's own rate allows" {
  rate_mm_h = each(0.0, 0.4, 5.1, 31.7, 45.0, 62.5, 76.0, 143.9)
  site = site_with(["200", "{rate_mm_h}"])
  targets: List<Covered> = [99, 99.9, 99.99, 99.995, 99.999]
  polarization = each(Polarization.all)
  for length_km in [0.05, 3.0, 17.0, 45.0, 60.0] {
    for frequency_ghz in [1.0, 2.0, 4.0, 6.0, 11.0, 23.0, 80.0] {
      path = Link { length_km, frequency_ghz, polarization }
      true_curve = FadeCurve.at_rate(path, rate_mm_h)
      for target in targets {
        margin_db = site.margin(path, target).decibels()
        expect margin_db >= true_curve.exact_db(target)
        :at_least(percent) = site.availability(path, margin_db) else panic("that margin is enough")
        expect percent >= target and margin_db >= true_curve.exact_db(percent)
      }
    }
  }
}

// Each band's bottom and top, by README.md's rule and not from the package's list. That list
// mustn't change once answers have gone out.
fn documented_bands() -> List<(Int, Int)> {
  var all = List<(Int, Int)>(), bottom = 0
  while bottom < 2261 {
    top = bottom + max(5, bottom.ceil_div(10))
    all.push((bottom, top))
    bottom = top
  }

  all + [(2261, 2500)]
}

// On these links heavier rain always fades more, so the worst site in a band is at its top.
test "both ends of every band get the plain method's answers for its top" {
  (bottom, top) = each(documented_bands())
  site = site_with(["2500", each("{bottom}.01", "{top}")])
  targets: List<Covered> = [99, 99.9, 99.99, 99.999]
  for polarization in Polarization.all {
    for (length_km, frequency_ghz) in [(25.0, 7.0), (15.0, 11.0), (9.0, 13.0), (0.7, 80.0)] {
      path = Link { length_km, frequency_ghz, polarization }
      for target in targets {
        needed_db = (method.fade_db(path, F64(top), F64(target)) * 2.0).ceil() / 2.0
        expect site.margin(path, target).decibels() == needed_db
        expect site.availability(path, needed_db).reaches(target)
        expect not site.availability(path, needed_db - 0.01).reaches(target)
        expect site.availability(path, needed_db + 0.49) == site.availability(path, needed_db)
      }
    }
  }
}

// The attack that rounding alone allows: find the length at which the margin passes 20 dB, and then
// the rain rate that gives exactly that fade.
fn estimate_rate(site: Site) -> F64 {
  var short_km = 0.1, long_km = 20.0, low = 0.0, high = 200.0
  for _ in 0..60 {
    length_km = (short_km + long_km) / 2.0
    is_over = site.margin(link_of(length_km), 99.99).decibels() > 20.0
    if is_over { long_km = length_km } else { short_km = length_km }
  }

  for _ in 0..60 {
    rate_mm_h = (low + high) / 2.0
    is_over = FadeCurve.at_rate(link_of(short_km), rate_mm_h).exact_db(99.99) > 20.0
    if is_over { high = rate_mm_h } else { low = rate_mm_h }
  }

  low
}

test "searching over lengths finds only the top of the band" {
  site = site_with(each(["40.1", "40.1"], ["180", "42.7"], ["44.9", "60"]))
  expect (estimate_rate(site) - 45.0).abs() < 1e-9
}
