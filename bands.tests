// Tallies these rates among enough dry minutes to make up the total.
fn tally_of(wet: [Rate], minutes: Int) -> Tally {
  var tally = Tally.new()
  for rate in wet { tally.add(rate) }
  for _ in wet.size..minutes { tally.add(0) }
  tally
}

fn top_for(wet: [Rate], minutes: Int) -> Int {
  climate = tally_of(wet, minutes).climate()
  band_tops[reveal climate]
}

test "dry minutes are in the first band" { expect top_for([], 10_000) == 5 }

test "the heaviest 0.01% of the minutes are left out, and no more" {
  expect top_for([120, 42, 8], 19_999) == 45
  expect top_for([120, 42, 8], 20_000) == 10
}

test "a rate on a band's top is in that band" {
  expect top_for([45, 45], 10_000) == 45
  expect top_for([46, 46], 10_000) == 50
  expect top_for([2500, 2500], 10_000) == 2500
}

test "the band is the one that sorting the minutes finds" (wet: List<u8>) {
  heaviest_first = wet.sorted().reversed()
  reference_rate = if wet.size > 1 { Int(heaviest_first[1]) } else { 0 }
  expected = band_tops.first_where(top => top >= reference_rate) else panic("a u8 has a band")
  expect top_for(wet.map(rate => Rate(rate)), 10_000) == expected
}

// A bucket's step is in hundredths of a mm/h. These are 0.1 mm, 0.2 mm, 0.25 mm and 0.01 inch.
test "whatever a tipping bucket's rate is, one tip more or less could give the same answers" {
  step = each(600, 1200, 1500, 1524)
  tops = List.filled_by(250_000 / step + 1, tips => {
    rate = Rate((tips * step).ceil_div(100))
    top_for([Rate(step.ceil_div(100)), rate, rate], 10_000)
  })

  for tips, top in tops {
    expect tops.get(tips - 1) == top or tops.get(tips + 1) == top
  }
}
