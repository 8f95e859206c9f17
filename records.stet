// Reads one site's CSV file as it arrives in chunks, and keeps only its sealed climate.

import csv
import time
import ./bands { Climate }
import ./rain_rate { is_possible_rate, round_up }
import ./series { Minute, Series }
import ./time_cell { has_control, shown_time }

// A fault gives a line number, a month or a time that `shown_time` has passed. Never add any
// other text or value from a cell, since it could be a licensed rate.
pub type Fault =
  | not_csv(line: Int)
  | missing_column
  | bad_time(line: Int, time: Text?)
  | out_of_step(line: Int, time: Text?)
  | bad_rate(line: Int)
  | not_every_minute
  | long_stretch(line: Int)
  | short_month(time.Month)
  | no_light_rain

Fault is Shown {
  fn text(self) -> Text {
    match self {
      :not_csv(line) => "line {line} isn't a CSV row with one cell for each column"
      :missing_column =>
        "the first line has to name the columns {time_column} and {rate_column}, once each"
      :bad_time(line, shown) => "{time_on(line, shown)} isn't an RFC 3339 timestamp"
      :out_of_step(line, shown) =>
        "{time_on(line, shown)} isn't one or more whole minutes after the last"
      :bad_rate(line) => "the rain rate on line {line} isn't a possible number of mm/h"
      :not_every_minute => "most rates are more than a minute apart"
      :long_stretch(line) =>
        "the rates are more than a minute apart for a long stretch from line {line}"
      :short_month(month) => "fewer than {series.min_minutes_per_month.with_commas()} minutes "
        + "were measured in {time.month_names[month - 1]}"
      :no_light_rain => "the records hold no light rain"
    }
  }
}

fn time_on(line: Int, shown: Text?) -> Text {
  match shown {
    some(text) => "the time on line {line} (\"{text}\")"
    none => "the time on line {line}"
  }
}

const time_column = "time"
const rate_column = "rate_mm_h"

pub unique type Reader {
  rows: csv.LineReader,
  partial_line: List<u8> = [],
  pub readonly series: Series,
  // The lines that have been passed to `rows`.
  parsed: ProofOnly<List<u8>> = proof_only([]),
}

pub fn Reader.new() -> Reader {
  claim result.series.minutes.size == 0, result.parsed.size == 0, result.partial_line.size == 0

  // Other columns may share a name. `only_cell` refuses that for the two that are read.
  options = csv.Options { header_rules: csv.HeaderRules { duplicate_names: :first } }
  Reader { rows: csv.named_line_reader_with(options), series: Series.new() }
}

pub fn Reader.add(edit self, chunk: [u8]) fails Fault {
  // No byte is lost, and no earlier minute is forgotten.
  claim if succeeds {
    @parsed + @partial_line == old @parsed + old @partial_line + chunk
  }

  claim (old @series.minutes).is_prefix_of(@series.minutes)

  // Lines end at each line feed, and it fails exactly when one of them does.
  claim before Reader.end_line(reader) { reader.partial_line.last() == '\n' }
  claim if succeeds and not (old @partial_line).has('\n') { not @partial_line.has('\n') }
  claim if fails fault { Reader.end_line failed fault } else { Reader.end_line never failed }
  claim if fails fault { not shows_unsafe_time(fault) }

  for byte in chunk {
    @partial_line.push(byte)
    if byte == '\n' { @end_line() }
  }
}

pub fn Reader.finish(edit self) -> Climate fails Fault {
  // The last line is read too, and the climate is that of all the minutes.
  claim if succeeds { @parsed == old @parsed + old @partial_line }
  claim if succeeds { Reader.end_line never failed }
  claim (old @series.minutes).is_prefix_of(@series.minutes)
  claim if succeeds {
    series.is_usable(@series.minutes)
      and bands.is_climate_of(result, series.rates_of(@series.minutes))
  }

  // A bad row comes first. Otherwise a file is refused only for the first of these that applies.
  claim if fails fault { Reader.end_line failed fault or Reader.end_line never failed }
  claim if fails fault {
    match fault {
      :not_every_minute => series.is_mostly_long_steps(@series.minutes)
      :long_stretch(line) => not series.is_mostly_long_steps(@series.minutes)
        and series.first_stretch_line(@series.minutes) == line
      :short_month(month) => not series.is_mostly_long_steps(@series.minutes)
        and not series.has_long_stretch(@series.minutes)
        and series.is_first_short_month(@series.minutes, month)
      :no_light_rain => series.is_usable(@series.minutes)
        and not bands.has_rain_up_to(series.rates_of(@series.minutes), 16)
      else => Reader.end_line failed fault
    }
  }

  claim if fails fault { not shows_unsafe_time(fault) }

  if not @partial_line.is_empty() { @end_line() }
  if @series.has_mostly_long_steps() { fail :not_every_minute }
  if @series.long_stretch_line() is some(line) { fail :long_stretch(line) }
  if @series.first_short_month() is some(month) { fail :short_month(month) }
  @series.climate() else fail :no_light_rain
}

fn Reader.end_line(edit self) fails Fault {
  spec earlier = old @series.minutes

  claim csv.LineReader.add_line.calls.size == 1
  claim before csv.LineReader.add_line(_, line) { line == (old @partial_line).utf8_lossy().bytes }
  claim if succeeds {
    @parsed == old @parsed + old @partial_line and @partial_line.size == 0
  }

  // No line is left open, so none can become part of the one before it.
  claim if succeeds { not @rows.is_mid_row() }

  // Each row adds the minute that it holds, or fails with its own fault.
  claim earlier.is_prefix_of(@series.minutes)
  claim if @rows.is_mid_row() {
    fails fault and fault == :not_csv(@rows.line)
  } else if csv.LineReader.add_line returned :row {
    match fault_in(@rows, earlier) {
      some(fault) => fails fault
      none => succeeds
        and @series.minutes.size == earlier.size + 1
        and holds(@rows, @series.minutes[earlier.size])
    }
  } else if csv.LineReader.add_line returned :need_input {
    succeeds and @series.minutes == earlier
  } else {
    fails fault and fault == :not_csv(@rows.error_line())
  }

  claim if fails fault { not shows_unsafe_time(fault) }

  // Other columns needn't be UTF-8. A time or a rate that isn't is still a bad one.
  outcome = @rows.add_line(@partial_line.utf8_lossy())

  // CSV lets a quoted cell go on over several lines, but a stray quote would then hide every row up
  // to the next one.
  if @rows.is_mid_row() { fail :not_csv(@rows.line) }
  match outcome {
    :row => @series.add(read_minute(@rows, @series))
    :need_input => {}
    :invalid(_) => fail :not_csv(@rows.error_line())
  }

  @parsed = proof_only(@parsed + @partial_line)
  @partial_line.clear()
}

// Reads the current row, which has to follow the earlier ones.
fn read_minute(rows: csv.LineReader, earlier: Series) -> Minute fails Fault {
  claim if succeeds { series.can_follow(earlier.minutes, result.time) }
  claim match fault_in(rows, earlier.minutes) {
    some(fault) => fails fault
    none => succeeds and holds(rows, result)
  }

  line = rows.line
  time_cell = only_cell(rows, time_column) else fail :missing_column
  start = time.parse(time_cell.trim()) else fail :bad_time(line, shown_time(time_cell))
  if not earlier.is_in_step(start) { fail :out_of_step(line, shown_time(time_cell)) }

  rate_cell = (only_cell(rows, rate_column) else fail :missing_column).trim()
  if rate_cell.is_empty() { return Minute { line, time: start, rate: none } }
  rate_mm_h = rate_cell.to_float() else fail :bad_rate(line)
  rate = round_up(rate_mm_h) else fail :bad_rate(line)
  Minute { line, time: start, rate }
}

// Returns none if several columns have this name, since any of them could be the one that's meant.
fn only_cell(rows: csv.LineReader, column: Str) -> Str? {
  if rows.names.count(name => name == column) == 1 { rows.get(column) } else { none }
}

// Whether the fault shows a time that's really a rain rate, or has a control character.
pub spec fn shows_unsafe_time(fault: Fault) -> Bool {
  fault is :bad_time(_, some(shown)) | :out_of_step(_, some(shown))
    and (is_possible_rate(shown) or has_control(shown))
}

// Why the current row is refused, if it is. All that this asks of a rate is whether it's a possible
// one.
spec fn fault_in(rows: csv.LineReader, earlier: [Minute]) -> Fault? {
  if rows.names.count(name => name == "time") != 1 { return :missing_column }
  time_cell = rows.get("time") else return :missing_column
  start = time.parse(time_cell.trim()) else return :bad_time(rows.line, shown_time(time_cell))
  if not series.can_follow(earlier, start) { return :out_of_step(rows.line, shown_time(time_cell)) }
  if rows.names.count(name => name == "rate_mm_h") != 1 { return :missing_column }
  rate_cell = rows.get("rate_mm_h") else return :missing_column
  if rate_cell.trim().is_empty() or is_possible_rate(rate_cell.trim()) {
    none
  } else {
    :bad_rate(rows.line)
  }
}

// Whether the current row has this minute's line and time, and its rate once that's rounded up.
spec fn holds(rows: csv.LineReader, minute: Minute) -> Bool {
  time_cell = rows.get("time") else return false
  rate_cell = rows.get("rate_mm_h") else return false
  rows.line == minute.line and time.parse(time_cell.trim()) == minute.time and match minute.rate {
    some(rate) => rate_cell.trim().to_float() is some(mm_h) and F64(rate) == mm_h.ceil()
    none => rate_cell.trim().is_empty()
  }
}
