// Reads one site's CSV file as it arrives in chunks, and keeps only its sealed climate.

import csv
import time
import ./bands { Climate, Rate }
import ./series { Minute, Series }

// A fault gives a line number at most. Never add a cell's text or value, which is licensed.
pub type Fault =
  | not_csv(line: Int)
  | missing_column
  | bad_time(line: Int)
  | out_of_step(line: Int)
  | bad_rate(line: Int)
  | not_every_minute
  | too_few_minutes

Fault is Shown {
  fn text(self) -> Text {
    match self {
      :not_csv(line) => "line {line} isn't a CSV row with one cell for each column"
      :missing_column => "the first line has to name the columns {time_column} and {rate_column}"
      :bad_time(line) => "the time on line {line} isn't an RFC 3339 timestamp"
      :out_of_step(line) => "the time on line {line} isn't one or more whole minutes after the last"
      :bad_rate(line) => "the rain rate on line {line} isn't a possible number of mm/h"
      :not_every_minute => "most rows are more than a minute apart"
      :too_few_minutes =>
        "fewer than {bands.minutes_per_exceedance.with_commas()} minutes were measured"
    }
  }
}

const time_column = "time"
const rate_column = "rate_mm_h"

pub unique type Reader { rows: csv.LineReader, partial_line: List<u8> = [], series: Series }

pub fn Reader.new() -> Reader {
  Reader { rows: csv.named_line_reader(','), series: Series.new() }
}

pub fn Reader.add(edit self, chunk: [u8]) fails Fault {
  for byte in chunk {
    @partial_line.push(byte)
    if byte == '\n' { @end_line() }
  }
}

pub fn Reader.finish(edit self) -> Climate fails Fault {
  if not @partial_line.is_empty() { @end_line() }
  if @rows.end() is :invalid(_) { fail :not_csv(@rows.error_line()) }
  if @series.is_too_coarse() { fail :not_every_minute }
  @series.climate() else fail :too_few_minutes
}

fn Reader.end_line(edit self) fails Fault {
  match @rows.add_line(@partial_line) {
    :row => @series.add(read_minute(@rows, @series))
    :need_input => {}
    :invalid(_) => fail :not_csv(@rows.error_line())
  }

  @partial_line.clear()
}

// Reads the current row, which has to follow the earlier ones.
fn read_minute(rows: csv.LineReader, earlier: Series) -> Minute fails Fault {
  claim if succeeds { series.can_follow(earlier.minutes, result.time) }

  line = rows.line
  time_cell = rows.get(time_column) else fail :missing_column
  start = time.parse(time_cell.trim()) else fail :bad_time(line)
  if not earlier.is_in_step(start) { fail :out_of_step(line) }

  rate_cell = (rows.get(rate_column) else fail :missing_column).trim()
  if rate_cell.is_empty() { return Minute { time: start, rate: none } }
  rate = parse_rate(rate_cell) else fail :bad_rate(line)
  Minute { time: start, rate }
}

fn parse_rate(cell: Str) -> Rate? {
  rate_mm_h = try cell.to_float()
  if rate_mm_h < 0.0 { return none }
  Rate.of(try rate_mm_h.ceil().to_int())
}
