// Reads one site's CSV file as it arrives in chunks, and keeps only its sealed climate.

import csv
import time
import ./bands { Climate, Rate, Tally }

// A fault gives a line number at most. Never add a cell's text or value, which is licensed.
pub type Fault =
  | not_csv(line: Int)
  | missing_column
  | bad_time(line: Int)
  | out_of_step(line: Int)
  | bad_rate(line: Int)
  | not_every_minute
  | too_few_minutes

Fault is Shown {
  fn text(self) -> Text {
    match self {
      :not_csv(line) => "line {line} isn't a CSV row with one cell for each column"
      :missing_column => "the first line has to name the columns {time_column} and {rate_column}"
      :bad_time(line) => "the time on line {line} isn't an RFC 3339 timestamp"
      :out_of_step(line) => "the time on line {line} isn't one or more whole minutes after the last"
      :bad_rate(line) => "the rain rate on line {line} isn't a possible number of mm/h"
      :not_every_minute => "most rows are more than a minute apart"
      :too_few_minutes =>
        "fewer than {bands.minutes_per_exceedance.with_commas()} minutes were measured"
    }
  }
}

const time_column = "time"
const rate_column = "rate_mm_h"

pub unique type Reader {
  rows: csv.LineReader,
  partial_line: List<u8> = [],
  last_time: Moment? = none,
  one_minute_steps: Size = 0,
  longer_steps: Size = 0,
  tally: Tally,
}

pub fn Reader.new() -> Reader {
  Reader { rows: csv.named_line_reader(','), tally: Tally.new() }
}

pub fn Reader.add(edit self, chunk: [u8]) fails Fault {
  for byte in chunk {
    @partial_line.push(byte)
    if byte == '\n' { @end_line() }
  }
}

pub fn Reader.finish(edit self) -> Climate fails Fault {
  if not @partial_line.is_empty() { @end_line() }
  if @rows.end() is :invalid(_) { fail :not_csv(@rows.error_line()) }

  // Averages over longer times flatten a storm's peak, and would give too small a margin.
  if @longer_steps > @one_minute_steps { fail :not_every_minute }
  @tally.climate() else fail :too_few_minutes
}

fn Reader.end_line(edit self) fails Fault {
  match @rows.add_line(@partial_line) {
    :row => @read_row()
    :need_input => {}
    :invalid(_) => fail :not_csv(@rows.error_line())
  }

  @partial_line.clear()
}

fn Reader.read_row(edit self) fails Fault {
  line = @rows.line
  time_cell = @rows.get(time_column) else fail :missing_column
  minute = time.parse(time_cell.trim()) else fail :bad_time(line)
  @advance_to(minute, line)

  rate_cell = (@rows.get(rate_column) else fail :missing_column).trim()

  // A minute that wasn't measured isn't a dry one, so it isn't counted.
  if rate_cell.is_empty() { return }
  @tally.add(parse_rate(rate_cell) else fail :bad_rate(line))
}

// Keeping the rows in order is what stops a minute from being counted twice.
fn Reader.advance_to(edit self, minute: Moment, line: Int) fails Fault {
  if @last_time is some(last) {
    step = minute - last
    if step < 1m or step.micros() % 60_000_000 != 0 { fail :out_of_step(line) }
    if step == 1m { @one_minute_steps += 1 } else { @longer_steps += 1 }
  }

  @last_time = minute
}

fn parse_rate(cell: Str) -> Rate? {
  rate_mm_h = try cell.to_float()
  if rate_mm_h < 0.0 { return none }
  Rate.of(try rate_mm_h.ceil().to_int())
}
