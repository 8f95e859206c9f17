import time
import ./fade { FadeCurve }
import ./link { Link }
import ./rain_rate { Rate }
import ./samples { file_of, header, row }

// A site's reference rate leaves out one of its heaviest minutes for each this many that it has.
const minutes_per_left_out = 10_000

// Enough of 2024 for any file that follows it to load, without changing that file's band. It has
// some light rain, and exactly as many minutes of the heaviest rain as its own minutes leave out.
// So the band is that of the file's second highest rate if it has 10,000 minutes, and of its
// highest if it has fewer.
fn year_before() -> Series {
  minutes_per_month = 3 * minutes_per_left_out
  var rates = List.filled(12 * minutes_per_month / minutes_per_left_out, Rate(2500)) + [1]
  var year = Series.new()
  for month in 1..=12 {
    start = time.Date { year: 2024, month, day: 1 }.start_of_day()
    for minute in 0..minutes_per_month {
      year.add(Minute { line: 0, time: start + 1m * minute, rate: rates.pop() else 0 })
    }
  }

  year
}

// Reads a file as if `earlier` had come before its rows.
fn read_after(earlier: Series, bytes: [u8], chunk_size: Int = 4096) -> Climate {
  var reader = Reader.new()
  reader.series = earlier
  for chunk in bytes.chunks(chunk_size) { reader.add(chunk) }
  reader.finish()
}

// This saves parsing a year in every test.
fn read(bytes: [u8], chunk_size: Int = 4096) -> Climate {
  read_after(year_before(), bytes, chunk_size)
}

// This is quicker, for a file that's to be refused or has a whole year of its own.
fn read_alone(bytes: [u8]) -> Climate { read_after(Series.new(), bytes) }

// A climate is sealed from these tests too, so they recognize its band by a link's fade.
fn has_band_top(climate: Climate, top: F64) -> Bool {
  path = Link { length_km: 10.0, frequency_ghz: 20.0, polarization: :horizontal }
  bands.fade_curve(climate, path).exact_db(99.99) == FadeCurve.at_rate(path, top).exact_db(99.99)
}

test "a file gives the same band however it's cut into chunks" {
  expect has_band_top(read(file_of(["3", "97.5", "42.1"]), each(1, 7, 1 << 20)), 45.0)
}

test "a rate just over a band's top is in the next band" {
  expect has_band_top(read(file_of(["99", "45.0"])), 45.0)
  expect has_band_top(read(file_of(["99", "45.001"])), 50.0)
}

test "a spreadsheet's export is read" {
  plain = file_of([`"99"`, " 4.21e1 "])
  expect has_band_top(read("\u{feff}" + plain.replace("\n", "\r\n") + "\r\n"), 45.0)
  expect has_band_top(read(plain.replace("\n", ",note\n")), 45.0)
}

// A file that's this many minutes too short for its heaviest minute to be left out.
fn file_short_by(minutes: Int, wet: [Str]) -> Text { file_of(wet, minutes_per_left_out - minutes) }

test "the last line needs no ending" {
  last_line = row(minutes_per_left_out - 1, "42").trim()
  expect has_band_top(read(file_short_by(1, ["99"]) + last_line), 45.0)
}

test "minutes that weren't measured don't count as dry" {
  weeks_later = row(50_000, "0")
  expect has_band_top(read(file_of(["99", "42", ""])), 102.0)
  expect has_band_top(read(file_short_by(2, ["99", "42"]) + weeks_later), 102.0)
  expect has_band_top(read(file_short_by(1, ["99", "42"]) + weeks_later), 45.0)
}

test "an empty file lacks January" { expect read_alone(each("", header)) fails :short_month(1) }

// A year in which only each month's first or last minutes were measured, as many as its count.
fn months_of(year: time.Year, counts: [Int; 12], are_last: Bool) -> Series {
  var months = Series.new()
  for index, count in counts {
    first_day = time.Date { year, month: index + 1, day: 1 }
    length = time.days_in_month(year, index + 1) * samples.minutes_per_day
    for minute in 0..length {
      is_measured = if are_last { minute >= length - count } else { minute < count }
      rate: Rate? = if is_measured { 1 } else { none }
      months.add(Minute { line: 0, time: first_day.start_of_day() + 1m * minute, rate })
    }
  }

  months
}

test "the first month that's a minute short is named, in any year" {
  (year, are_last) = each((0, false), (1969, true), (2024, false), (9999, true))
  var counts = [28_800; 12]
  expect read_after(months_of(year, counts, are_last), "") succeeds
  for month in reverse 1..=12 {
    counts[month - 1] -= 1
    expect read_after(months_of(year, counts, are_last), "") fails :short_month(month)
  }
}

test "an impossible rate is refused by its line" {
  rate = each("-0.1", "-9999", "9999", "2500.1", "1e300", "NaN", "inf", "12 mm")
  expect read_alone(file_of(["2500", rate], 5)) fails :bad_rate(3)
}

test "a repeated, earlier or partial minute is refused" {
  next = each(row(5, "0"), row(4, "0"), row(6, "0").replace(":00.000Z", ":30.000Z"))
  expect read_alone(header + row(5, "0") + next) fails :out_of_step(3, next.trim_suffix(",0\n"))
}

test "five-minute records are refused" {
  var text = Text(header)
  for step in 0..10_000 { text.add(row(5 * step, "0")) }
  expect read_alone(text) fails :not_every_minute
}

test "five-minute records are refused when the minutes between them have blank rows" {
  var text = Text(header)
  for minute in 0..50_000 {
    text.add(row(minute, if minute % 5 == 0 { "0" } else { "" }))
  }

  expect read_alone(text) fails :not_every_minute
}

test "an outage's blank rows don't make five-minute records acceptable" {
  var text = Text(header)
  for step in 0..10_000 { text.add(row(5 * step, "0")) }
  for minute in 50_000..61_000 { text.add(row(minute, "")) }
  expect read_alone(text) fails :not_every_minute
}

test "hourly blank rows don't make one-minute records unacceptable" {
  var text = file_of(["99", "42"])
  for hour in 0..400_000 { text.add(row(10_000 + 60 * hour, "")) }
  expect has_band_top(read(text), 45.0)
}

// A file that has this many steps of one minute, and this many of two. They take turns for as long
// as there are both.
fn file_with_steps(one_minute: Int, longer: Int) -> Text {
  var text = file_of(["1"], 1), minute = 0
  for turn in 0..max(one_minute, longer) {
    for (length, count) in [(1, one_minute), (2, longer)] {
      if turn >= count { continue }
      minute += length
      text.add(row(minute, "0"))
    }
  }

  text
}

test "a file is refused as soon as most of its steps are longer than a minute" {
  for longer in [399_999, 400_000] { expect read_alone(file_with_steps(400_000, longer)) succeeds }
  for longer in [400_001, 800_000] {
    expect read_alone(file_with_steps(400_000, longer)) fails :not_every_minute
  }

  expect read_alone(file_with_steps(200, 10_000)) fails :not_every_minute
}

// Long steps in a row, which may have blank rows inside them, and then one step of a minute.
data Run { steps: RunSteps, minutes_each: LongStep, has_blank_rows: Bool }
type RunSteps = Int where 57 <= it <= 61
type LongStep = Int where 2 <= it <= 1_000

// Why a dry file with these measured minutes is refused, if its steps are good.
fn dry_fault(measured: [Int]) -> Fault {
  months = measured.map(minute => time.date(samples.moment_of(minute)).month)
  for month in 1..=12 {
    if months.count(other => other == month) < 28_800 { return :short_month(month) }
  }

  :no_light_rain
}

test "the first run of 60 long steps is refused by its first line, ahead of a short month" (
  runs: List<Run>,
) {
  // These first rows keep most steps at a minute.
  var minute = 61 * runs.size, line = minute + 2
  var text = file_of([], minute + 1), first_line: Int? = none
  var measured = List.filled_by(minute + 1, each_minute => each_minute)
  for run in runs {
    if run.steps >= 60 and first_line is none { first_line = line }
    for length in List.filled(run.steps, Int(run.minutes_each)) + [1] {
      if run.has_blank_rows and length > 1 {
        text.add(row(minute + 1, ""))
        line += 1
      }

      minute += length
      text.add(row(minute, "0"))
      measured.push(minute)
      line += 1
    }
  }

  fault: Fault = if first_line is some(first) { :long_stretch(first) } else { dry_fault(measured) }
  expect read_alone(text) fails fault
}

test "a stretch may begin at the first measured row, and a bad row after it comes first" {
  var text = header + row(0, "") + "\n"
  for step in 0..=60 { text.add(row(1 + 2 * step, "0")) }
  for minute in 122..182 { text.add(row(minute, "0")) }
  expect read_alone(text) fails :long_stretch(4)
  expect read_alone(text + row(182, "NA")) fails :bad_rate(125)
  expect read_alone(text + row(183, "0")) fails :not_every_minute
}

test "a row with no rate still has to be in step" {
  expect read_alone(header + row(5, "") + row(5, "0")) fails :out_of_step(3, samples.time_of(5))
  expect read_alone(header + row(5, "0") + row(5, "")) fails :out_of_step(3, samples.time_of(5))
}

test "the columns are found by name" {
  var text = "rate_mm_h,gauge,time\n"
  for minute in 0..10_000 {
    text.add("{if minute < 2 { 42 } else { 0 }},99,{samples.time_of(minute)}\n")
  }

  expect has_band_top(read(text), 45.0)
}

test "other columns may share a name" {
  text = file_of(["99", "42"]).replace(",", ",flag,").replace("\n", ",flag\n")
  expect has_band_top(read(text), 45.0)
}

test "other columns needn't be UTF-8" {
  // This is how Windows-1252 writes a degree sign.
  ending = concat([",", [u8(0xb0)], "C\n"])
  expect has_band_top(read(file_of(["99", "42"]).bytes.replace("\n", ending)), 45.0)
}

// Writes any bytes as a cell on one line.
fn quoted(bytes: [u8]) -> List<u8> {
  concat([`"`, bytes.replace("\n", " ").replace(`"`, `""`), `"`])
}

test "other columns make no difference, whatever they're called or hold" (
  before: (List<u8>, List<u8>),
  after: (List<u8>, List<u8>),
) {
  var bytes = List<u8>()
  for index, line in file_of(["99", "42"]).lines() {
    (first, last) = match index {
      0 => (quoted(concat(["x", before.0])), quoted(concat(["x", after.0])))
      1..=2 => (quoted(before.1), quoted(after.1))
      else => ([], [])
    }

    bytes.append(concat([first, ",", line, ",", last, "\n"]))
  }

  expect has_band_top(read(bytes), 45.0)
}

test "a file with two columns of times or of rates is refused" {
  two_alike = "time,rate_mm_h,{each("time", "rate_mm_h")}\n"
  expect read_alone(two_alike + row(0, "1,2")) fails :missing_column
}

test "a byte that isn't UTF-8 is never dropped from a time or a rate" {
  bad = [u8(each(0x80, 0xb0, 0xe2, 0xff))]
  in_time = concat([header, bad, row(0, "1")])
  expect read_alone(in_time) fails :bad_time(2, "\u{fffd}" + samples.time_of(0))
  in_rate = concat([header, samples.time_of(0), ",", each("", "1"), bad])
  expect read_alone(in_rate) fails :bad_rate(2)
}

// To CSV, the two marks are the ends of one cell, and the storm's second minute is its text.
test "ditto marks in a column of notes don't hide a storm" {
  var text = "time,rate_mm_h,note\n"
  for minute in 0..10_100 {
    text.add(row(minute, if minute < 2 { `120,"` } else { "0," }))
  }

  expect read_alone(text) fails :not_csv(2)
}

test "a quote has to close on its own line, in any row" {
  rows = file_of([]).replace("\n", `,"a, ""b"""` + "\n")
  expect read(rows) succeeds
  expect read_alone("time,rate_mm_h,\"a\nb\"\n") fails :not_csv(1)
  expect read_alone(rows + "\n" + row(10_000, "0,\"a\nb\"")) fails :not_csv(10_003)
  expect read_alone(rows + row(10_000, `0,"a`).trim()) fails :not_csv(10_002)
}

test "a cell with a quote in it has to be quoted, even in a column that's ignored" {
  rows = file_of([]).replace("\n", ",note\n")
  expect read(rows + row(10_000, `0,"8"" bucket"`)) succeeds
  expect read_alone(rows + row(10_000, `0,8" bucket`)) fails :not_csv(10_002)
}

// A row that comes `step` minutes after the last. It may be out of step, unmeasured or impossible.
data DrawnRow { step: Step, hundredths: Hundredths? }
type Step = Int where 0 <= it <= 9
type Hundredths = Int where -1 <= it <= 250_001
type ChunkSize = Int where 1 <= it <= 5_000

// The top of the band for a file of these rows, by README.md's rules and by sorting.
fn plain_top(rows: [DrawnRow]) -> Int fails Fault {
  var minute = 0, rates = List<Int>(), lines = List<Int>(), minutes = List<Int>()
  for index, drawn in rows {
    line = index + 2
    minute += drawn.step
    if drawn.step == 0 { fail :out_of_step(line, samples.time_of(minute)) }
    hundredths = drawn.hundredths else continue
    if not (0 <= hundredths <= 250_000) { fail :bad_rate(line) }
    rates.push(hundredths)
    lines.push(line)
    minutes.push(minute)
  }

  steps = List.filled_by(minutes.size - 1, at => minutes[at + 1] - minutes[at])
  for start in 0..=steps.size - 60 {
    if steps[start..start + 60].all(step => step > 1) { fail :long_stretch(lines[start]) }
  }

  reference = rates.sorted().reversed()[rates.size / minutes_per_left_out]
  bands.band_tops.first_where(top => top * 100 >= reference) else panic("each rate has a band")
}

test "a file gets the band or the fault that a plain reading gives" (
  last_rows: List<DrawnRow>,
  chunk_size: ChunkSize,
) {
  // The dry rows stop just short, so that the last rows decide whether a minute is left out.
  rows = List.filled(minutes_per_left_out - 2, DrawnRow { step: 1, hundredths: 0 }) + last_rows
  var text = Text(header), minute = 0
  for drawn in rows {
    minute += drawn.step
    text.add(row(minute, drawn.hundredths.map(n => (F64(n) / 100.0).to_fixed(2)) else ""))
  }

  top = plain_top(rows) catch fault {
    expect read(text, chunk_size) fails fault
    return
  }

  expect has_band_top(read(text, chunk_size), F64(top))
}

test "a file of another shape is refused" {
  expect read_alone(each("time,rain\n", "when,rate_mm_h\n") + row(0, "1")) fails :missing_column
  expect read_alone(header + "\nyesterday,1\n") fails :bad_time(3, "yesterday")
  expect read_alone(header + row(0, each("1,5", `"1`))) fails :not_csv(2)
}

test "no bytes make the reader panic" (bytes: List<u8>) {
  expect read_alone(concat([header, row(0, "1"), bytes])) fails _
}
