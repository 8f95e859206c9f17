// Times as suppliers write them.
const times: List<Text> = [
  "2025-01-01T00:00:00Z",
  "2025-01-01T00:00:00",
  "2025-01-01T00:00:00.000",
  "2025-01-01T00:00:00.123456789-05:30",
  "2025-02-30T25:61:00Z",
  "2025-1-1 0:00",
  "2025-01-01 00:00:00+00",
  "2025-01-01 00:00:00 +0100 CET",
  "2025-01-01 00:00 UTC+1",
  "2025/01/01 00:00-00:01",
  "01/01/2025 00:01",
  "1/31/25 12:01:00 AM",
  "31.01.2025 00:01",
  "31-01-2025 00:01",
  "31-JAN-25 00:01",
  "31Jan2025:00:01:00",
  "1 September 2025 00:01",
  "Jan 1, 2025 00:01",
  "Wed, 01 Jan 2025 00:00:00 GMT",
  "Wed Jan 01 2025 00:00:00 GMT+0100",
  "20250101T000000Z",
  "20250101T0000+0100",
  "202501010000",
  "1735689600",
  "45658.000694",
  "time",
]

const rates: List<Text> = [
  "0", "0.0", "5", "12", "73.25", "118", "2025", "2500", "0012", ".75000", "12.", "4.21e1", "73,25",
]

test "a time in any usual layout holds no rate" { expect not could_hold_rate(each(times)) }

test "a rate is noticed, however it's written" {
  rate = each(rates)
  for cell in [rate, "+{rate}", "{rate}mm", "{rate} mm/h", "<{rate}", "rate={rate}", "'{rate}'"] {
    expect could_hold_rate(cell)
  }

  expect could_hold_rate(each("30000e-4000", "７３.２５", "٧٣"))
}

test "a rate is noticed on either side of any time" {
  for written in times {
    for rate in rates {
      for separator in [" ", ";", ",", ", ", "\t", "|", "_", "\u{a0}"] {
        expect could_hold_rate(written + separator + rate)
        expect could_hold_rate(rate + separator + written)
      }
    }
  }
}

test "a rate that has run into a timestamp is noticed" {
  stamp = each("2025-01-01T00:00:00Z", "2025-01-01T00:00:00+01:00")
  for rate in rates {
    for separator in ["", "-", "+", "/", ":", "."] {
      expect could_hold_rate(stamp + separator + rate)
      expect could_hold_rate(rate + separator + stamp)
    }
  }
}

test "a rate isn't taken for seconds, an offset or part of a date" {
  expect could_hold_rate("2025-01-01T00:00:00" + each("12", "12.4", "-24", "+118", "+1.5", ":12"))
  expect could_hold_rate(each("2025-01-01 12", "12 mmh 2025", "12.4/25", "12.4 Jan 2025"))
}

test "a number is a rate only up to 2,500" {
  prefix = each("", "2025-01-01 ")
  expect could_hold_rate(prefix + "2500.0")
  expect not could_hold_rate(prefix + "2500.1")
}

type Hundredths = Int where 0 <= it <= 250_000

test "a rate is noticed among any other words" (before: Text, rate: Hundredths, after: Text) {
  expect could_hold_rate("{before};{(F64(rate) / 100.0).to_fixed(2)};{after}")
}

type Day = Int where -719_000 <= it <= 2_932_000
type Second = Int where 0 <= it < 86_400

test "every timestamp is shown, in any zone" (day: Day, second: Second) {
  local = time.format(Moment.from_seconds(86_400 * day + second)).trim_suffix(".000Z")
  for fraction in ["", ".5", ".123456789"] {
    for zone in ["Z", "+00:00", "-03:30", "+23:59", "-23", "+2359"] {
      stamp = local + fraction + zone
      for cell in [stamp, stamp.lower_ascii(), stamp.replace("T", " ")] {
        expect time.parse(cell) is not none
        expect shown_time(cell) == cell
      }
    }
  }
}

// The characters that README.md lists.
const control_ranges: List<(Int, Int)> = [(0, 31), (127, 159), (0x2028, 0x202e), (0x2066, 0x2069)]

fn expect_hidden_only_if_control(c: Char) {
  is_control = control_ranges.any(((first, last)) => first <= Int(c) <= last)
  for cell in ["{c}", "{c}soon", "so{c}on", "soon{c}"] {
    if is_control and cell.trim().contains("{c}") {
      expect shown_time(cell) is none
    } else if not unicode.is_digit(c) and not cell.trim().is_empty() {
      expect shown_time(cell) == cell.trim()
    }
  }
}

test "a control character hides a time wherever it is, and those near them don't" {
  for code in 0..0x2100 {
    expect_hidden_only_if_control(Char.of(u32(code)) else panic("that's no surrogate"))
  }
}

test "any other character but a digit is shown" (c: Char) { expect_hidden_only_if_control(c) }
