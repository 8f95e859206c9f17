# rainvault

A Stet package that turns licensed one-minute rain-rate records into fade margins and
availabilities for point-to-point microwave links, and for routes of several hops, without giving
out the records or their percentiles.

## Using it
Add it with `stet add PATH_TO_THIS_FOLDER firm/rainvault`, and put `may use files.read` below its
entry in your package.stet. If that file limits your program, give it `may read records` too.

```stet
import grants
import firm/rainvault { Link }

fn main() {
  site = rainvault.load_site(grants.readable("records"), "harbor")
  link = Link { length_km: 8.0, frequency_ghz: 18.0, polarization: :vertical }

  Console.print("{site.margin(link, 99.99)}")  // 15.5 dB
  Console.print("{site.availability(link, 25.0)}")  // at least 99.998%
}
```

| Call | What it does |
|-|-|
| `site_names(folder)` | Lists the folder's sites. |
| `load_site(folder, name)` | Reads one site's records, or fails with a `LoadError`. It takes about 0.1 s for each year of records, so keep the `Site`. |
| `site.margin(link, target)` | Returns the `Margin` for a target from 99% to 99.999%, which has up to four decimal places. Read it with `decibels()` or `half_decibel_steps`. |
| `site.availability(link, margin_db)` | Returns `:at_least(percent)`, up to 99.999%, or `:below_99`. Only the margin's whole half-decibel steps count. `reaches(target)` compares it with a target. |

A link has a positive length of at most 60 km, a frequency from 1 to 100 GHz, and a polarization
that's `:horizontal`, `:vertical` or `:circular`. A bad question fails with a `Refusal`.

The demo prints one link's answers for each site in a folder. To try it on made-up records:

    stet build demo/make_records.stet -o tmp/make_records
    stet build demo/main.stet -o tmp/demo
    tmp/make_records tmp/records
    tmp/demo tmp/records

## Routes
A route is a list of 1 to 50 hops, numbered from 1. A hop is a link at a loaded site, and hops may
share a site. Neither question reads any records.

```stet
import grants
import firm/rainvault { Hop, Link }

fn main() {
  harbor = rainvault.load_site(grants.readable("records"), "harbor")
  rainforest = rainvault.load_site(grants.readable("records"), "rainforest")
  long = Link { length_km: 8.0, frequency_ghz: 18.0, polarization: :vertical }
  short = Link { length_km: 3.0, frequency_ghz: 23.0, polarization: :horizontal }
  first = Hop { site: harbor, link: long }
  second = Hop { site: rainforest, link: short, ceiling_db: 40.0 }

  answer = rainvault.route_availability([first.with_margin(17.0), second.with_margin(29.0)])
  Console.print("{answer.end_to_end}")  // at least 99.9802%

  Console.print("{rainvault.plan_route([first, second], 99.98)}")
  // margins: 16.5 dB, 29.5 dB
  // route: at least 99.9802%, with an outage of at most 105 minutes a year
  // hop 1: at least 99.9923%
  // hop 2: at least 99.9879% (weakest)
}
```

`route_availability(hops)` says what the hops' margins give. It takes a `HopWithMargin` for each,
which has a site, a link, a margin and perhaps a `ceiling_db`, the most margin that its radios can
give. `with_margin` keeps the hop's ceiling, and **a margin counts only up to the ceiling**. Print
the `RouteAvailability` for a report, or read its parts:

| Part | What it is |
|-|-|
| `hops` | What each hop's site answers for its link and the margin that counts. Hop 1 is `hops[0]`. |
| `end_to_end` | 100% minus the sum of the hops' outages. It's `:below_99` if any hop is, or if the sum is over 1%. |
| `outage_minutes_per_year` | That sum in a year of 525,960 minutes, rounded up, or none if the route is below 99%. |
| `weakest_hop` | The number of the hop with the lowest availability, or the first on a tie. All hops below 99% tie. |

**Adding the outages is cautious.** It counts as if no two hops ever faded together, though one
storm often fades several. And since no hop is promised more than 99.999%, **a route can't be
promised more than 100% minus 0.001% for each hop**, which is 99.997% for three hops and 99.95% for
fifty.

`plan_route(hops, target)` finds the margins that reach a target from 99% to 99.999% with the least
total dB. On a tie it takes the highest availability, and then the smallest margin on hop 1, on hop
2 and so on. Each margin is within its hop's ceiling, of which only the whole half-decibel steps
count. The `Plan` has the `margins` and their `availability`, and prints as above. Fifty hops of
nearly 100 dB each take about 0.3 s, and the deepest fades about 2 s.

Both questions fail with the first `RouteRefusal` that applies:

1. `:bad_hop_count`, for no hops or more than 50.
2. `:bad_hop(number, reason)`, for the first hop with a bad length, else a bad frequency, else a
   margin or ceiling that isn't a number. A negative one isn't bad, and puts that hop below 99%.
3. `:unsupported_target`.
4. `:out_of_reach(best)`, with the route's best availability within its ceilings.

## The records
The folder has one file for each site, called NAME.csv. It has one column called `time` and one
called `rate_mm_h`. Other columns are ignored.

    time,rate_mm_h
    2025-01-01T00:00:00Z,0
    2025-01-01T00:01:00Z,12.4
    2025-01-01T00:02:00Z,

There's one row for each minute, in order, dry minutes included. Each row is one line, so a quote
has to close on the line where it opens. A rate is from 0 to 2,500 mm/h. A minute with no row or no
rate wasn't measured, and isn't counted.

If a row's time is refused, the error shows it as the file writes it, without the CSV's quotes or
spaces at either end:

    the records for the site harbor are invalid: the time on line 2 ("2025-01-01T00:00:00") isn't an RFC 3339 timestamp

That error's `problem` is `:invalid(:bad_time(line, time))`. For a time that isn't one or more whole
minutes after the last, it's `:invalid(:out_of_step(line, time))`. The time is none, and the message
gives just the line, if the cell is empty, is longer than 40 characters or **could hold a rain
rate**, as it does when the columns are swapped. That's any cell with a number up to 2,500 that
isn't part of a date or a time of day in a usual layout, such as `73.25` or
`2025-01-01T00:00:00Z;12`. A rate that reads as part of a time, as the 12 would in
`2025-01-01 00:00:12`, can't be noticed.

The time is none too if, once trimmed, it has a **control character**, which could clear a terminal
or overwrite a line. Those are U+0000 to U+001F, U+007F to U+009F, U+2028 to U+202E and U+2066 to
U+2069. In a site's name, an error's text escapes those and other direction marks, as in `\u{1b}`.
`site_names`, `site.name` and an error's `site` give the name as it is, so escape it before you
print it, as the demo does.

Averages over several minutes flatten a storm's peak. So a site is refused if most of the steps from
one measured minute to the next are longer than a minute, or if 60 steps in a row are. Rows with no
rate make no difference. The second error's `problem` is `:invalid(:long_stretch(line))`, with the
line of the measured row where the first such stretch begins:

    the records for the site harbor are invalid: the rates are more than a minute apart for a long stretch from line 84962

**Shorter stretches aren't noticed**, so a storm that's given as up to five hours of five-minute
averages can still get too small a margin.

A site needs at least 28,800 measured minutes (20 days) in each of the twelve calendar months.
Months go by UTC, and the same month of different years adds up. Otherwise it's refused, and the
error names the first month that falls short, counting from January. All measured minutes count
alike, so **months that were measured more often weigh more**. Give it whole years, since the
answers are about an average year.

A site also needs some light rain, which is a minute above 0 and at most 16 mm/h. Records with
none, or with no rain at all, are refused with the same error.

If several refusals apply, a bad row comes first, then rates that are mostly more than a minute
apart, then a long stretch, then a short month, then no light rain.

The package doesn't guess at records that look valid. **Five-minute averages that are repeated for
every minute, and missing-data codes such as 999.9, are taken as real rain.** The first make a
margin too small and the second too large, so find out how the supplier writes these things.

## How the answers are worked out
The fade comes from ITU-R P.530-17 and P.838-3, and covers rain alone. The ITU vouches for the
method on paths of up to 60 km, so a longer one is refused. Even within that, the method can give a
long path a slightly smaller margin than a shorter one. All that it needs of a site is the rain rate
that's exceeded 0.01% of the time.

The formulas, and the tests' reference values, were written without the ITU's texts at hand. **An
engineer should compare the formulas with the ITU's texts** before the answers go into reports.

Half-decibel steps alone wouldn't hide the 0.01% rate, since a caller could search for the length at
which the margin goes up a step. So the package keeps only the rate's **band**, which is 5 mm/h or
about 10% wide, whichever is more, and answers for the worst site in that band or a lighter one.
That's the *exact margin*, which is then rounded up. It has two consequences:

- A margin can be higher than the site's own rate calls for, by up to 10% or 20% where the rain is
  heavy, and by a larger share where it's light.
- A determined caller can work out the band's top, though nothing finer. The license allows that.

A tipping bucket records so few rates that a band might hold only one of them: a 0.2 mm bucket
records only multiples of 12 mm/h. So the bands go by the site's lightest rain, which is its lowest
rate above 0.

| Lightest rain | Bands |
|-|-|
| At most 2 mm/h | The ordinary ones. |
| Above 2 and at most 12 mm/h | **Wide bands**, whose tops are 25, 50, 83, 113, 138, 168, 204, 248 and 301 mm/h, and then the ordinary ones from 332 up. |
| Above 12 and at most 16 mm/h | Wide bands whose first tops are 35, 61, 92 and 138 mm/h, and then the same as above from 168 up. |
| Above 16 mm/h, or no rain | None, since the site is refused. |

A wide band gets just the answers that a finer gauge's site with the same top gets, so it can cost
much more margin. **One light minute makes a gauge count as fine.** If a bucket's records have a
single rate above 0 and at most 2 mm/h, from a correction or another gauge, the site gets the
ordinary bands, and a margin can give its exact rate away. For a 0.25 mm or 0.01 inch bucket, a
stray rate of up to 12 mm/h can do that too. The wide bands are made for buckets of 0.1 mm, 0.2 mm,
0.25 mm and 0.01 inch, and one of them can hold a single rate of another gauge.

The package can't guard the files themselves. A program that can grant the folder can also open it,
so limit who can run programs where the records are.

## What's proved
**The answers**
- A margin is a whole number of half-decibel steps. It's never below the exact margin, and one step
  less would be.
- A larger margin never gets a lower availability.
- An availability agrees with `site.margin`. The margin that was given is enough for it, and isn't
  enough for 0.0001% more, unless the answer is already 99.999%. The answer is `:below_99` only if
  the margin isn't enough for 99%.
- A length that isn't positive, or is over 60 km, is refused as a bad length. A frequency outside
  1 to 100 GHz is refused too. The only other questions that are refused have a target out of range,
  a margin that isn't a number, or an exact margin that isn't from 0 to 10^12 dB.

The exact margin is proved to be worked out from the top of the site's band. That the formulas are
right, and that they cover every lighter rain too, is only tested.

**Routes**
- Each hop's availability is its site's answer for that link and margin, or for its ceiling if
  that's lower. The route's availability, minutes and weakest hop follow from those as the table
  above says.
- Whatever margin a hop is given, its ceiling is enough for the availability that it's promised.
- A route is never more available than its weakest hop, and raising margins never lowers its
  availability.
- A plan's margins are whole half-decibel steps within their ceilings. Its availability is what
  `route_availability` gives for them, and reaches the target.
- If any margins in whole steps within the ceilings reach the target, there's a plan. No such
  margins have a smaller total than the plan's, or beat it by the rules for ties.
- A route is refused only for the four reasons above, in that order. A target is out of reach
  exactly when the ceilings themselves don't reach it, and the refusal holds their availability.

**What a caller can learn**
- Two loaded sites whose bands have the same top differ only in their names, even if just one band
  is wide. They get the same answer or refusal to every question, alone or in a route.
- Each ordinary band is at least 5 mm/h wide and at least 10% wide. It's either just 5 mm/h wide or
  at most 12% wide.
- A bucket of 0.1 mm, 0.2 mm, 0.25 mm or 0.01 inch gets a wide band, as long as none of its rain is
  lighter than one tip. That band holds at least two rates above 0 that the bucket can record.
- A `LoadError` holds only the name that was asked for and a reason. For a bad row, that's its line
  number, what's wrong with it and perhaps its time. All that it tells of the rate's cell is whether
  that's a bad one. A refusal for a long stretch gives just a line, and one for no light rain tells
  just that.
- A time that an error shows is that row's time cell, trimmed, and has 1 to 40 characters. Each one
  is checked before it's shown, so it's never just a number from 0 to 2,500, and has no control
  character. Noticing a rate beside other text in the cell is only tested, and so is which
  characters count as control characters.
- No question causes a panic, short of running out of stack or memory. Nor does reading a file's
  rows. That counting their minutes and listing the sites never panic is only tested.

These proofs say nothing of how long a call takes, or of how an answer or an error is printed.

**The records**
- `load_site` reads NAME.csv once, and no other file. It succeeds only if the read reached the end
  and every row was good.
- Each row gives one minute, with that row's line and time, and its rate rounded up to a whole mm/h.
  A row with no rate isn't counted, and no minute is counted twice.
- A row is refused exactly when it isn't one line of CSV, doesn't have one good time and one good or
  blank rate, or isn't a whole number of minutes after the one before.
- A file of good rows is refused exactly when most of its measured minutes are more than a minute
  apart, 60 steps in a row between them are longer than a minute, a month has fewer than 28,800 of
  them, or none has light rain. The reason that's given is the first of those that applies. The line
  is where the first long stretch begins, and the month is the first that falls short.
- Every `Site` comes from records that have 28,800 measured minutes in each month, and no 60 long
  steps in a row.
- A site's band is the one that holds the 0.01% rate of its measured minutes. It's a wide one
  exactly when no minute is above 0 and at most 2 mm/h, and the wide bands start at 35 exactly when
  none is above 0 and at most 12 mm/h. A wide band's top is never below the top of the ordinary band
  for the same rate.

Stet's CSV library splits the file into rows and cells, and these proofs are about the rows that it
returns. It's proved to be given all of the file. That it's given nothing else, that its rows and
line numbers are the file's, and that other columns make no difference, is only tested.

The compiler also checks that a caller can't read, print or compare what's inside a `Site`, that
`load_site` only reads, and that `site_names` only lists the folder. A public function that's added
later needs claims of its own.

## What's only tested
- The ITU formulas, for all three polarizations: against P.838's table, against worked examples, and
  against a plain version of P.530 at every 0.1 GHz.
- That the answer for a band is never more hopeful than the method's answer for the site's own rate,
  and that both ends of every ordinary band get the plain version's answers for its top.
- That a wide band never gives a link a smaller margin or a higher availability than the ordinary
  one.
- That a wide band never gives a plan a smaller total. One of its hops can get less, since the
  outage is then shared differently.
- How a route's answers are printed, and how long a plan takes.
- That every link of up to 60 km has a margin, and that none gets over 1.5 dB less than a shorter
  one.
- That the margin for a target gives at least that target back, and that only a margin's whole steps
  count.
- Reading whole files, against a plain reading of generated ones, and up to twenty years of minutes.
- That a refused time is shown if it's a timestamp or has a usual layout, and isn't if there's a
  rate beside it.
- Which files `site_names` lists, that no error's text quotes a rate, and that it escapes a site's
  name.
- That a tool can be released, whichever of the package's calls it uses.
