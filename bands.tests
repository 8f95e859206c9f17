import ./availability
import ./fade { Covered }
import ./link { Polarization }

// Tallies these rates among enough dry minutes to make up the total.
fn tally_of(wet: [Rate], minutes: Int) -> Tally {
  var tally = Tally.new()
  for rate in wet { tally.add(rate) }
  for _ in wet.size..minutes { tally.add(0) }
  tally
}

// The top of the band for a gauge that also recorded one minute of `light` rain.
fn top_for(wet: [Rate], minutes: Int, light: Rate = 1) -> Rate? {
  climate = try tally_of(wet + [light], minutes).climate()
  reveal climate
}

test "dry minutes are in the first band" { expect top_for([], 10_000) == 5 }

test "the heaviest 0.01% of the minutes are left out, and no more" {
  expect top_for([120, 42, 8], 19_999) == 45
  expect top_for([120, 42, 8], 20_000) == 10
}

test "a rate on a band's top is in that band" {
  expect top_for([45, 45], 10_000) == 45
  expect top_for([46, 46], 10_000) == 50
  expect top_for([2500, 2500], 10_000) == 2500
}

test "the band is the one that sorting the minutes finds" (wet: List<u8>) {
  heaviest_first = wet.sorted().reversed()
  reference_rate = if wet.size > 1 { Int(heaviest_first[1]) } else { 0 }
  expected = band_tops.first_where(top => top >= reference_rate) else panic("a u8 has a band")
  expect top_for(wet.map(rate => Rate(rate)), 10_000) == expected
}

test "the lightest rain decides between the bands, the wide bands and no answer" {
  for light in [1, 2] { expect top_for([36, 36], 10_000, light) == 40 }
  for light in [3, 12] { expect top_for([36, 36], 10_000, light) == 50 }
  for light in [13, 16] { expect top_for([36, 36], 10_000, light) == 61 }
  for light in [0, 17] { expect top_for([36, 36], 10_000, light) is none }
  expect top_for([], 10_000, light: 0) is none
  expect top_for([2, 36, 36], 10_000, light: 17) == 40
}

test "a coarse gauge's band is the wide one that README.md gives for its lightest rain" {
  (light, lowest_rate, listed) = each<(Rate, Rate, List<Rate>)>(
    (12, 3, [25, 50, 83, 113, 138, 168, 204, 248, 301]),
    (13, 13, [35, 61, 92, 138, 168, 204, 248, 301]),
    (16, 13, [35, 61, 92, 138, 168, 204, 248, 301]),
  )
  tops = listed + band_tops.filter(top => top >= 332)
  expect top_for([], 10_000, light) == tops[0]

  // Any lower rate above 0 would itself make the gauge another kind.
  for rate in lowest_rate..=2500 {
    expect top_for([rate, rate], 10_000, light) == tops.first_where(top => top >= rate)
  }
}

// The long links at low frequencies are those on which heavier rain can fade less.
test "a wide band never gives a smaller margin or a higher availability than a fine one" {
  rate = each(band_tops)
  fine = tally_of([1, rate, rate], 10_000).climate() else panic("that rain is light")
  wide = tally_of([each(12, 16), rate, rate], 10_000).climate() else panic("that rain is light")
  targets: List<Covered> = [99, 99.9, 99.99, 99.999]
  for polarization in Polarization.all {
    for length_km in [0.05, 1.0, 8.0, 20.0, 30.0, 40.0, 50.0, 60.0] {
      for frequency_ghz in [1.0, 1.5, 2.0, 3.0, 4.0, 6.0, 11.0, 18.0, 38.0, 100.0] {
        path = Link { length_km, frequency_ghz, polarization }
        (fine_curve, wide_curve) = (fade_curve(fine, path), fade_curve(wide, path))
        for target in targets {
          expect wide_curve.exact_db(target) >= fine_curve.exact_db(target)
          margin_db = fine_curve.exact_db(target) + 0.5
          if availability.given_by(wide_curve, margin_db) is :at_least(percent) {
            expect availability.given_by(fine_curve, margin_db).reaches(percent)
          }
        }
      }
    }
  }
}

// A bucket's step is in hundredths of a mm/h. These are 0.1 mm, 0.2 mm, 0.25 mm and 0.01 inch.
test "whatever a tipping bucket's rate is, one tip more or less could give the same answers" {
  step = each(600, 1200, 1500, 1524)
  one_tip = Rate(step.ceil_div(100))
  tops = List.filled_by(250_000 / step + 1, tips => {
    rate = Rate((tips * step).ceil_div(100))
    top_for([rate, rate], 10_000, light: one_tip) else panic("one tip is light rain")
  })

  // A caller may know that the rate isn't 0, so that doesn't count as another.
  for tips, top in tops {
    expect (tips > 1 and tops[tips - 1] == top) or tops.get(tips + 1) == top
  }
}
