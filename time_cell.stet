// Decides whether an error may quote a row's time cell. A rain rate ends up in that cell if the
// columns are swapped or a separator is wrong, and no error may hold one. Nor may a supplier's file
// control the terminal that shows the error.

import time
import unicode
import ./rain_rate { is_possible_rate, max_rate }

const max_shown_chars = 40

// Returns the cell as an error shows it, or none if it's not to be shown.
pub fn shown_time(cell: Str) -> Text? {
  // What's shown is the cell itself, which has 1 to 40 characters, isn't a rate and is safe to
  // print.
  claim if result is some(shown) {
    shown == cell.trim() and 1 <= shown.char_count() <= 40 and not is_possible_rate(shown)
  }

  claim if result is some(shown) { not has_control(shown) }

  claim if 1 <= cell.trim().char_count() <= 40
      and not has_control(cell.trim())
      and not could_hold_rate(cell.trim()) {
    result is not none
  }

  text = cell.trim()
  if text.is_empty() or text.char_count() > max_shown_chars { return none }
  if has_control(text) or could_hold_rate(text) { return none }
  text
}

// Whether the text has a character that could act on a terminal, break a line or reorder it.
// `Char.is_unsafe_to_print` would also count the plain direction marks, such as U+200E.
pub fn has_control(text: Str) -> Bool {
  text.chars.any(c => Int(c) is 0x00..=0x1f | 0x7f..=0x9f | 0x2028..=0x202e | 0x2066..=0x2069)
}

// In a layout, # is a digit, n is one or two digits, * is any number of them, m is a month's name
// and z is an offset such as +01 or -0500. Anything else stands for itself.
type Layout = Text where it.size > 0

const date_layouts: List<Layout> = [
  "####-n-n", "n-n-####", "n-n-n",
  "####/n/n", "n/n/####", "n/n/n",
  "####.n.n", "n.n.####", "n.n.n",
  "n m ####", "n-m-####", "n-m-n", "nm####", "####-m-n", "m n ####", "m n, ####",
]

const clock_layouts: List<Layout> = ["n:n", "n:n:n", "n:n:n.*", "T####", "T######", "T######.*"]
const zone_layouts: List<Text> = ["", "z", " z", "+n:n", "-n:n", " +n:n", " -n:n", " UTCz", " GMTz"]

const layouts: List<Layout> =
  date_layouts + clock_layouts.flat_map(clock => zone_layouts.map(zone => clock + zone))

const digits = ascii_set("0123456789")
const digits_and_point = ascii_set("0123456789.")
const letters = ascii_set_where(c => c.is_letter())

// Whether the cell has a number that's neither part of a date or a time of day, nor too large for a
// rate, as a Unix time is.
fn could_hold_rate(cell: Str) -> Bool {
  claim if is_possible_rate(cell) { result }
  claim terminates

  if cell.to_float() is some(mm_h) and 0.0 <= mm_h <= F64(max_rate) { return true }

  // A person can read a rate in another script's digits, which no layout has.
  if cell.chars.any(c => unicode.is_digit(c) and not c.is_digit()) { return true }

  var rest: [u8] = cell.bytes
  while not rest.is_empty() {
    decreases rest.size

    number = rest[..rest.skip(0, digits_and_point)]
    if longest_layout_size(rest) is some(size) {
      rest = rest[size..]
    } else if number.any(byte => byte.is_digit()) {
      if not is_too_large_for_rate(number) { return true }
      rest = rest[number.size..]
    } else {
      rest = rest[1..]
    }
  }

  false
}

fn is_too_large_for_rate(number: [u8]) -> Bool {
  number.to_float() is some(mm_h) and mm_h > F64(max_rate)
}

fn longest_layout_size(text: [u8]) -> Size? {
  claim if result is some(size) { 1 <= size <= text.size }

  layouts.filter_map(layout => size_at_start(text, layout)).max()
}

// How much of the text's start has this layout. It's none if more digits follow, since they could
// be a rate that lost its separator.
fn size_at_start(text: [u8], layout: Layout) -> Size? {
  claim if result is some(size) { 1 <= size <= text.size }

  var size = 0
  for symbol in layout.bytes { size += try symbol_size(text[size..], symbol) }
  if text.get(size) is some(next) and next.is_digit() { none } else { size }
}

fn symbol_size(text: [u8], symbol: u8) -> Size? {
  first = try text.first()
  digit_count = text.skip(0, digits)
  match symbol {
    '#' => if digit_count >= 1 { 1 } else { none }
    'n' => if 1 <= digit_count <= 2 { digit_count } else { none }
    '*' => if digit_count >= 1 { digit_count } else { none }
    'm' => month_size(text)
    'z' => offset_size(text)
    else => if first == symbol { 1 } else { none }
  }
}

// A month's name may be cut to three letters or more.
fn month_size(text: [u8]) -> Size? {
  word = text[..text.skip(0, letters)].lower_ascii()
  is_month = word.size >= 3 and time.month_names.any(name => name.lower_ascii().starts_with(word))
  if is_month { word.size } else { none }
}

// The hours go up to 23, as they do for `time.parse`.
fn offset_size(text: [u8]) -> Size? {
  ['+' | '-', ..] = text else return none
  offset = text[1..text.skip(1, digits)]
  if offset.size is not (1 | 2 | 4) { return none }
  hours = try offset.first_items(2).to_int()
  if hours <= 23 { 1 + offset.size } else { none }
}
