// Which records are refused, and what a caller is told about them.

import grants
import system { FakeDisk }
import ./rainvault { Fault, site_names }
import ./samples { file_of, header, row, start_of, stormy_year, with_rate }
import ./sites { expect_refusal, load_error, put, usual_margin_db }

with Fs, Disk, FileInfo, FileControl = FakeDisk.new()

const hidden_time_message = "the time on line 2 isn't an RFC 3339 timestamp"
const short_month_message = "fewer than 28,800 minutes were measured in "
const long_steps_message = "most rates are more than a minute apart"
const long_stretch_message = "the rates are more than a minute apart for a long stretch from line "

test "a control character in a file's name is escaped in the error's text" {
  name = "quay\u{1b}c"
  shown = `quay\u{1b}c`
  expect "{load_error(name)}" == "there are no records for the site {shown}"

  put("{name}.csv", header + "soon,0\n")
  expect site_names(grants.fake_folder().readable) == [name]
  expect load_error(name).site == name
  expect "{load_error(name)}".starts_with("the records for the site {shown} are invalid: ")

  Fs.denied.push("{name}.csv")
  expect "{load_error(name)}".starts_with("can't read the records for the site {shown}: ")
}

test "an error says where the fault is, and is the same whatever the rates are" {
  rate = each("0", "73.25", "118")
  (bad_row, fault, message) = each<(Text, Fault, Text)>(
    ("{rate},{rate}\n", :bad_time(4, none), "the time on line 4 isn't an RFC 3339 timestamp"),
    (row(2, "{rate}mm"), :bad_rate(4), "the rain rate on line 4 isn't a possible number of mm/h"),
    (row(2, "\"{rate}"), :not_csv(4), "line 4 isn't a CSV row with one cell for each column"),
    (
      row(1, rate),
      :out_of_step(4, "2025-01-01T00:01:00.000Z"),
      `the time on line 4 ("2025-01-01T00:01:00.000Z") `
        + "isn't one or more whole minutes after the last",
    ),
    (row(2, rate), :short_month(1), "fewer than 28,800 minutes were measured in January"),
  )
  expect_refusal(file_of([rate, rate], 2) + bad_row, fault, message)
}

const first_row = "2025-01-01T00:00:00Z,0\n"

test "a time that isn't a timestamp is shown as the file writes it" {
  (rows, line, shown) = each(
    ("2025-01-01T00:00:00,0", 2, "2025-01-01T00:00:00"),
    ("{first_row}01/01/2025 00:01,0", 3, "01/01/2025 00:01"),
    (`" 2025-02-30T00:00:00Z ",0`, 2, "2025-02-30T00:00:00Z"),
    ("{first_row}time,rate_mm_h", 3, "time"),
    ("the first of January at midnight exactly,0", 2, "the first of January at midnight exactly"),
    (" {"é".repeat(40)}\t,0", 2, "é".repeat(40)),
    (`"noon,  ""local""",0`, 2, `noon,  "local"`),
    ("1735689600,73.25", 2, "1735689600"),
  )
  message = "the time on line {line} (\"{shown}\") isn't an RFC 3339 timestamp"
  expect_refusal("{header}{rows}\n", :bad_time(line, shown), message)
}

test "a time that's out of step is shown in its own zone" {
  shown = "2025-01-01T01:00:00+01:00"
  message = "the time on line 3 (\"{shown}\") isn't one or more whole minutes after the last"
  expect_refusal("{header}{first_row}{shown},0\n", :out_of_step(3, shown), message)
}

test "a time that's empty or over 40 characters isn't shown" {
  cell = each("the second of January at midnight exactly", "", `"  "`)
  expect_refusal("{header}{cell},0\n", :bad_time(2, none), hidden_time_message)
}

test "a harmless time isn't shown if part of it could be a rate" {
  expect_refusal("{header}20250101 0001,0\n", :bad_time(2, none), hidden_time_message)
}

test "a time with a control character isn't shown" {
  cell = each("\u{1b}c", "\"x\rall is well\"", "a\u{202e}b")
  expect_refusal("{header}{cell},0\n", :bad_time(2, none), hidden_time_message)
}

test "a control character that's trimmed off doesn't hide a time" {
  message = `the time on line 2 ("soon") isn't an RFC 3339 timestamp`
  expect_refusal("{header}soon\t,0\n", :bad_time(2, "soon"), message)
}

test "a long time that's out of step isn't shown either" {
  rows = "{first_row}2025-01-01T00:00:00.{"0".repeat(20)}Z,0"
  message = "the time on line 3 isn't one or more whole minutes after the last"
  expect_refusal("{header}{rows}\n", :out_of_step(3, none), message)
}

test "a bad rate's error shows no time" {
  message = "the rain rate on line 2 isn't a possible number of mm/h"
  expect_refusal("{header}2025-01-01T00:00:00Z,NA\n", :bad_rate(2), message)
}

test "a rate in the time's cell isn't shown" {
  rate = each("0", "73.25", "118", "2500")
  bad_row = each(
    "{rate},2025-01-01T00:00:00Z",
    "{rate} mm/h,2025-01-01T00:00:00Z",
    "2025-01-01T00:00:00Z;{rate.cut('.').0},25",
    "2025-01-01T00:00:00Z\t{rate},",
    "\"2025-01-01T00:00:00Z,{rate}\",",
    "{rate}2025-01-01T00:00:00Z,0",
  )
  expect_refusal("{header}{bad_row}\n", :bad_time(2, none), hidden_time_message)
}

test "an error about a whole file is the same whatever the rates are" {
  rate = each("0", "73.25", "118")
  expect "{load_error("quay")}" == "there are no records for the site quay"

  columns_message = "the first line has to name the columns time and rate_mm_h, once each"
  expect_refusal("time,rain\n" + row(0, rate), :missing_column, columns_message)
  expect_refusal(file_of([rate], 1) + row(5, rate), :not_every_minute, long_steps_message)
}

test "a read that fails partway never gives a site or a verdict from part of its records" {
  put("quay.csv", file_of([], 12_000) + "the last line is bad")
  simulate(() => {
    expect load_error("quay").problem is :unreadable(_) | :invalid(:not_csv(12_002))
  })
}

test "part of a year is refused, by the first month that it lacks" {
  whole = stormy_year("2", "36")
  expect usual_margin_db(whole) == 17.0

  for (text, month, name) in [
    (stormy_year("2", "36", minutes: start_of(4)), 4, "April"),
    (with_rate(whole, "", minute => start_of(7) <= minute < start_of(8)), 7, "July"),
    (stormy_year("2", "36", minutes: 10_080), 1, "January"),
    (Text(header), 1, "January"),
    (file_of([], start_of(4)), 4, "April"),
  ] {
    expect_refusal(text, :short_month(month), short_month_message + name)
  }
}

// A year in which only February's first minutes are measured, as many as this.
fn with_short_february(minutes: Int) -> Text {
  (first_blank, march) = (start_of(2) + minutes, start_of(3))
  with_rate(stormy_year("2", "36"), "", minute => first_blank <= minute < march)
}

test "a month needs 28,800 minutes, which go by UTC and add up over the years" {
  expect usual_margin_db(with_short_february(28_800)) == 17.0

  one_short = with_short_february(28_799)
  message = short_month_message + "February"
  expect_refusal(one_short, :short_month(2), message)
  expect usual_margin_db(one_short + "2026-03-01T00:30:00+01:00,0\n") == 17.0
  expect_refusal(one_short + "2026-02-28T23:30:00-01:00,0\n", :short_month(2), message)
}

// The usual year, in which only every fifth minute is measured for this many steps from 1 March.
fn with_five_minute_steps(steps: Int, has_blank_rows: Bool) -> Text {
  var text = ""
  for index, line in stormy_year("1", "80").lines() {
    minute = index - 1
    if minute % 5 == 0 or not (start_of(3) < minute < start_of(3) + 5 * steps) {
      text.add("{line}\n")
    } else if has_blank_rows {
      text.add(row(minute, ""))
    }
  }

  text
}

test "60 long steps in a row are refused, and 59 aren't" {
  has_blank_rows = each(false, true)
  expect usual_margin_db(with_five_minute_steps(59, has_blank_rows)) == 31.5
  stretched = with_five_minute_steps(60, has_blank_rows)
  expect_refusal(stretched, :long_stretch(84_962), long_stretch_message + "84962")
}

// The usual year, in which only 00:00 is measured on 1 March, and then only every fifth minute for
// this many steps from 00:00 on 2 March.
fn with_outage_and_five_minute_steps(steps: Int) -> Text {
  second_day = start_of(3) + samples.minutes_per_day
  with_rate(stormy_year("1", "80"), "", minute => {
    start_of(3) < minute < second_day + 5 * steps and (minute < second_day or minute % 5 != 0)
  })
}

test "an outage is one long step, so it can begin a long stretch" {
  expect usual_margin_db(with_outage_and_five_minute_steps(58)) == 31.5
  stretched = with_outage_and_five_minute_steps(59)
  expect_refusal(stretched, :long_stretch(84_962), long_stretch_message + "84962")
}

test "a storm that's blank or filled in with zeros isn't noticed, though a blank month is" {
  usual = stormy_year("1", "80")
  (july, august) = (start_of(7), start_of(8))
  expect usual_margin_db(usual) == 31.5
  expect usual_margin_db(with_rate(usual, "", minute => july <= minute < july + 60)) == 3.5
  expect usual_margin_db(with_rate(usual, "0", minute => july <= minute < august)) == 3.5

  blank_july = with_rate(usual, "", minute => july <= minute < august)
  expect_refusal(blank_july, :short_month(7), short_month_message + "July")
}

test "a year of five-minute records is refused, even after one of one-minute records" {
  var next_year = ""
  for minute in 0..samples.minutes_per_year by 5 {
    next_year.add(row(samples.minutes_per_year + minute, "0"))
  }

  both_years = stormy_year("1", "80") + next_year
  expect_refusal(both_years, :long_stretch(525_602), long_stretch_message + "525602")
  expect_refusal(header + next_year, :not_every_minute, long_steps_message)
}
